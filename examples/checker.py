#!/usr/bin/env python3
"""A small checker for arithmetic, to try the marker with. It knows + - * / ^ and brackets.

It exits with an error at anything that it can't work out, so that a teacher looks at it.
"""
import ast
import decimal
import json
import operator
import sys
from fractions import Fraction

# Arithmetic is exact, except that a root is taken to 100 digits, and then allowed for.
decimal.getcontext().prec = 100
rounding = 0


def power(base, exponent):
    global rounding
    if exponent.denominator == 1:
        return base**exponent
    rounding = Fraction(1, 10**50)
    base, exponent = (decimal.Decimal(x.numerator) / x.denominator for x in (base, exponent))
    return Fraction(base**exponent)


OPERATORS = {
    ast.Add: operator.add, ast.Sub: operator.sub, ast.Mult: operator.mul,
    ast.Div: operator.truediv, ast.Pow: power, ast.USub: operator.neg, ast.UAdd: operator.pos,
}


# An answer is a student's text, so it's walked as a tree and never passed to eval.
def evaluate(text, names):
    source = text.replace("^", "**")

    def walk(node):
        if isinstance(node, ast.Constant) and type(node.value) in (int, float):
            return Fraction(ast.get_source_segment(source, node))
        if isinstance(node, ast.Name):
            return names[node.id]
        if isinstance(node, ast.UnaryOp):
            return OPERATORS[type(node.op)](walk(node.operand))
        if isinstance(node, ast.BinOp):
            return OPERATORS[type(node.op)](walk(node.left), walk(node.right))
        raise ValueError

    try:
        return walk(ast.parse(source, mode="eval").body)
    except (ArithmeticError, KeyError, SyntaxError, ValueError):
        sys.exit(f"can't work out {text}")


question = json.load(sys.stdin)
given = {}
for item in question["given"]:
    if "formula" in item:  # The student skipped this part, so it's worked out from those before it.
        given[item["part"]] = evaluate(item["formula"], given)
    else:
        given[item["part"]] = evaluate(item["value"], {})
tolerance = Fraction(question.get("method", "within 0").removeprefix("within "))
difference = evaluate(question["answer"], {}) - evaluate(question["expected"], given)
print("right" if abs(difference) <= tolerance + rounding else "wrong")
