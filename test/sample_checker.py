#!/usr/bin/env python3
"""Tests examples/checker.py, which people copy to start a checker of their own."""
import json
import subprocess
import sys
from pathlib import Path

CHECKER = Path(__file__).resolve().parent.parent / "examples" / "checker.py"
failures = []


# `verdicts` is those that will do, as in "right or flagged".
def expect(verdicts, answer, expected, given=(), **method):
    question = json.dumps({"expected": expected, "given": given, "answer": answer, **method})
    run = subprocess.run([sys.executable, CHECKER], input=question, capture_output=True, text=True)
    said = run.stdout.strip() if run.returncode == 0 else "flagged"
    if said not in verdicts.split(" or "):
        failures.append(f"{question} is {said}, but should be {verdicts}")


expect("right", "4.29", "b/7", [{"part": "b", "value": "30"}], method="within 0.01")
expect("wrong", "4.27", "b/7", [{"part": "b", "value": "30"}], method="within 0.01")
expect("flagged", "1/0", "12")

# Skipped parts are worked out in order. A student's value can't name another part.
skipped = [{"part": "a", "value": "14"}, {"part": "b", "formula": "a/7"}]
expect("right", "200", "100*b", skipped, method="within 0.01")
expect("wrong", "171.43", "100*b", skipped, method="within 0.01")
expect("right", "214", "a+c", skipped + [{"part": "c", "formula": "100*b"}])
expect("flagged", "14", "b", [{"part": "a", "value": "14"}, {"part": "b", "value": "a"}])

expect("right", "1728^(1/3)", "12")

# Rounding never decides a verdict: equal values are right, and those that differ slightly aren't.
for base in (2, 3, 10, 12):
    for root in (2, 3, 5):
        for answer in (f"{base**root}^(1/{root})", f"({base}^(1/{root}))^{root}"):
            expect("right", answer, f"{base}")
            expect("right", answer, f"{base + 1}", method="within 1")
            expect("wrong", answer, f"{base}.00000000000000000001")

expect("wrong", "10^-60", "0")
expect("flagged", "(-8)^(1/3)", "-2")

# Rounding can grow, and a value can be smaller than it. Where the checker can't tell, it flags.
root_two = [{"part": "a", "value": "2^(1/2)"}]
expect("right or flagged", "0", "(a^2-2)^(1/2)", root_two)
expect("right or flagged", "(2*2^(1/2)+((2*2^(1/2))^2-8)^(1/2))/2", "2^(1/2)")
expect("right or flagged", "(2^(1/2))^400", "2^200")
expect("wrong or flagged", "0", "(4*10^-120)^(1/2)")
expect("flagged", "5", "1/(a^2-2)", root_two)
expect("right", "8^(1/2)", "2*2^(1/2)")

if failures:
    sys.exit("\n".join(failures))
