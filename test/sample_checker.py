#!/usr/bin/env python3
"""Tests examples/checker.py, which people copy to start a checker of their own."""
import json
import random
import subprocess
import sys
from concurrent.futures import ThreadPoolExecutor
from pathlib import Path

CHECKER = Path(__file__).resolve().parent.parent / "examples" / "checker.py"
cases = []


# `verdicts` is those that will do, as in "right or flagged". The cases are run at the end.
def expect(verdicts, answer, expected, given=(), **method):
    question = json.dumps({"expected": expected, "given": given, "answer": answer, **method})
    cases.append((question, verdicts))


def fault_in(case):
    question, verdicts = case
    run = subprocess.run([sys.executable, CHECKER], input=question, capture_output=True, text=True)
    said = run.stdout.strip() if run.returncode == 0 else "flagged"
    if said not in verdicts.split(" or "):
        return f"{question} is {said}, but should be {verdicts}"


expect("right", "4.29", "b/7", [{"part": "b", "value": "30"}], method="within 0.01")
expect("wrong", "4.27", "b/7", [{"part": "b", "value": "30"}], method="within 0.01")
expect("flagged", "1/0", "12")

# Skipped parts are worked out in order. A student's value can't name another part.
skipped = [{"part": "a", "value": "14"}, {"part": "b", "formula": "a/7"}]
expect("right", "200", "100*b", skipped, method="within 0.01")
expect("wrong", "171.43", "100*b", skipped, method="within 0.01")
expect("right", "214", "a+c", skipped + [{"part": "c", "formula": "100*b"}])
expect("flagged", "14", "b", [{"part": "a", "value": "14"}, {"part": "b", "value": "a"}])

expect("right", "1728^(1/3)", "12")

# Rounding never decides a verdict: equal values are right, and those that differ slightly aren't.
for base in (2, 3, 10, 12):
    for root in (2, 3, 5):
        for answer in (f"{base**root}^(1/{root})", f"({base}^(1/{root}))^{root}"):
            expect("right", answer, f"{base}")
            expect("right", answer, f"{base + 1}", method="within 1")
            expect("wrong", answer, f"{base}.00000000000000000001")

expect("wrong", "10^-60", "0")
expect("flagged", "(-8)^(1/3)", "-2")

# Rounding can grow, and a value can be smaller than it. Where the checker can't tell, it flags.
root_two = [{"part": "a", "value": "2^(1/2)"}]
expect("right or flagged", "0", "(a^2-2)^(1/2)", root_two)
expect("right or flagged", "(2*2^(1/2)+((2*2^(1/2))^2-8)^(1/2))/2", "2^(1/2)")
expect("right or flagged", "(2^(1/2))^400", "2^200")
expect("wrong or flagged", "0", "(4*10^-120)^(1/2)")
expect("flagged", "5", "1/(a^2-2)", root_two)
expect("right", "8^(1/2)", "2*2^(1/2)")

# Other ways to write a positive x, in which n is a whole number that isn't a square.
DISGUISES = [
    "(({x})^2)^(1/2)", "(({x})^(1/3))^3", "(({x})^(1/40))^40", "(({x})^(-1/2))^-2",
    "(({x})^({n}^(1/2)))^(1/{n}^(1/2))", "({x})*({n}^(1/2))^400/{n}^200",
    "({x})+10^{size}*{n}^(1/2)-(100^{size}*{n})^(1/2)", "({x})+(({n}^(1/2))^2-{n})^(1/2)",
    "({x})-10^{size}*(({n}^(1/2))^2-{n})", "-(-({x})^(1/3))^3",
]
draw = random.Random(1)


def disguised(text):
    for _ in range(draw.randint(1, 2)):
        n, size = draw.choice((2, 3, 7, 10)), draw.choice((0, 30, 120, 400))
        text = draw.choice(DISGUISES).format(x=text, n=n, size=size)
    return text


# Whatever a value's size, and however it's written, its verdict is the true one or a flag.
for size in (-400, -120, -60, -1, 0, 60, 120, 400):
    for _ in range(6):
        value = f"{draw.randint(1, 99)}/7*10^{size}"
        near = f"{value}*(1+10^-{draw.choice((1, 20, 60))})"
        zero = f"({disguised(value)}-{value})"
        expect("right or flagged", disguised(value), disguised(value))
        expect("right or flagged", f"{disguised(value)}+1", value, method="within 1")
        expect("wrong or flagged", disguised(value), near)
        expect("wrong or flagged", disguised(value), f"-{value}")
        expect("flagged", draw.choice((f"1/{zero}", f"{zero}^-2", f"{zero}^(-1/2)")), "1")

# Flagging everything won't do. Ordinary roots get a verdict, as do those that come out exactly.
for n in (2, 3, 7, 10):
    expect("right", "0", f"a^2-{n}", [{"part": "a", "value": f"{n}^(1/2)"}])
    expect("right", f"1/{n}^(1/2)", f"{n}^(1/2)/{n}")
    expect("right", f"(1-{n}^(1/2))^2", f"{n + 1}-2*{n}^(1/2)")
    expect("right", f"({n}^({n}^(1/2)))^({n}^(1/2))", f"{n}^{n}")
    expect("right", f"({n}-{n * n}^(1/2))^(1/2)", "0")
    expect("right", f"(-{n})^(9^(1/2))", f"-{n}^3")
    expect("wrong", f"{n}^(1/2)", f"{n**0.5}")

expect("right", "(10^800)^(1/2)", "10^400")
expect("right", "0^(2^(1/2))", "0")

# README.md gives the limit of what's taken as equal.
expect("wrong", "2^(1/2)+10^-190", "2^(1/2)")
expect("right", "2^(1/2)+10^-210", "2^(1/2)")
expect("flagged", "10^110*2^(1/2)+10^-95", "10^110*2^(1/2)")
expect("flagged", "2^(1/2)-2^(1/2)", "10^-210")
expect("flagged", "2^(-10^7-1/2)", "0")

with ThreadPoolExecutor(4) as pool:
    faults = [fault for fault in pool.map(fault_in, cases) if fault]
if faults:
    sys.exit("\n".join(faults))
