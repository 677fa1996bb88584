#!/usr/bin/env python3
"""A small checker for arithmetic, to try the marker with. It knows + - * / ^ and brackets.

It exits with an error at anything that it can't work out, so that a teacher looks at it.
"""
import ast
import json
import operator
import sys
from fractions import Fraction

OPERATORS = {
    ast.Add: operator.add, ast.Sub: operator.sub, ast.Mult: operator.mul,
    ast.Div: operator.truediv, ast.Pow: operator.pow, ast.USub: operator.neg, ast.UAdd: operator.pos,
}


# An answer is a student's text, so it's walked as a tree and never passed to eval.
def evaluate(text, names):
    def walk(node):
        if isinstance(node, ast.Constant) and type(node.value) in (int, float):
            return Fraction(str(node.value))
        if isinstance(node, ast.Name):
            return names[node.id]
        if isinstance(node, ast.UnaryOp):
            return OPERATORS[type(node.op)](walk(node.operand))
        if isinstance(node, ast.BinOp):
            return OPERATORS[type(node.op)](walk(node.left), walk(node.right))
        raise ValueError

    try:
        return walk(ast.parse(text.replace("^", "**"), mode="eval").body)
    except (ArithmeticError, KeyError, SyntaxError, ValueError):
        sys.exit(f"can't work out {text}")


question = json.load(sys.stdin)
given = {item["part"]: evaluate(item["value"], {}) for item in question["given"]}
tolerance = Fraction(question.get("method", "within 0").removeprefix("within "))
difference = evaluate(question["answer"], {}) - evaluate(question["expected"], given)
print("right" if abs(difference) <= tolerance else "wrong")
