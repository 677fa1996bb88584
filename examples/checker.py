#!/usr/bin/env python3
"""A small checker for arithmetic, to try the marker with. It knows + - * / ^ and brackets.

It exits with an error at anything that it can't work out, or that its rounding leaves in doubt, so
that a teacher looks at it.
"""
import ast
import decimal
import itertools
import json
import operator
import sys
from fractions import Fraction

# A number is a tuple of Fractions: its exact value alone, or else the two ends of a range that it's
# sure to lie in. Arithmetic is exact, except for a root that doesn't come out exactly.
DIGITS = 200
# Numbers that can't be told apart are equal if they're sure to be this close.
LIMIT = Fraction(1, 10**100)

# A result that's too small for a Decimal is an error, and doesn't become 0.
decimal.getcontext().traps[decimal.Underflow] = True
decimal.getcontext().prec = DIGITS


def spanning(values):
    return tuple(sorted({min(values), max(values)}))


# The extremes of a sum, a difference or a product are among those of its operands' ends.
def on_ends(operation):
    return lambda *numbers: spanning([operation(*ends) for ends in itertools.product(*numbers)])


subtract = on_ends(operator.sub)


def least_size(number):
    return max(number[0], -number[-1], 0)


def divide(number, divisor):
    if least_size(divisor) == 0:
        raise ZeroDivisionError
    return on_ends(operator.truediv)(number, divisor)


# Returns the root, rounded down, by Newton's method.
def whole_root(whole, degree):
    if whole.bit_length() <= degree:
        return min(whole, 1)
    root = 2 ** (whole.bit_length() // degree + 1)
    while (closer := ((degree - 1) * root + whole // root ** (degree - 1)) // degree) < root:
        root = closer
    return root


def exact_root(base, degree):
    root = Fraction(whole_root(base.numerator, degree), whole_root(base.denominator, degree))
    return root if root**degree == base else None


# Returns a Decimal at or below the number, and one at or above it.
def decimal_ends(number):
    return {
        decimal.Context(DIGITS, rounding).divide(end.numerator, end.denominator)
        for end, rounding in ((number[0], decimal.ROUND_FLOOR), (number[-1], decimal.ROUND_CEILING))
    }


def power(base, exponent):
    is_whole = len(exponent) == 1 and exponent[0].denominator == 1
    if exponent == (0,):
        return (Fraction(1),)
    if least_size(base) == 0 and exponent[0] <= 0:
        raise ZeroDivisionError
    if base[0] < 0 and not is_whole:
        raise ValueError
    if len(base) == len(exponent) == 1:
        root = base[0] if is_whole else exact_root(base[0], exponent[0].denominator)
        if root is not None:
            return (root ** exponent[0].numerator,)

    # The extremes are at the ends, or at a base of 0. Each may be out in its last digit.
    bases = decimal_ends(base) | ({decimal.Decimal(0)} if least_size(base) == 0 else set())
    exponents = {exponent[0].numerator} if is_whole else decimal_ends(exponent)
    powers = [Fraction(x**y) for x in bases for y in exponents]
    error = Fraction(1, 10 ** (DIGITS - 2))
    return spanning([each * (1 + sign * error) for each in powers for sign in (-1, 1)])


OPERATORS = {
    ast.Add: on_ends(operator.add), ast.Sub: subtract, ast.Mult: on_ends(operator.mul),
    ast.Div: divide, ast.Pow: power,
    ast.USub: on_ends(operator.neg), ast.UAdd: on_ends(operator.pos),
}


# An answer is a student's text, so it's walked as a tree and never passed to eval.
def evaluate(text, names):
    source = text.replace("^", "**")

    def walk(node):
        if isinstance(node, ast.Constant) and type(node.value) in (int, float):
            return (Fraction(ast.get_source_segment(source, node)),)
        if isinstance(node, ast.Name):
            return names[node.id]
        if isinstance(node, ast.UnaryOp):
            return OPERATORS[type(node.op)](walk(node.operand))
        if isinstance(node, ast.BinOp):
            return OPERATORS[type(node.op)](walk(node.left), walk(node.right))
        raise ValueError

    try:
        return walk(ast.parse(source, mode="eval").body)
    except (ArithmeticError, KeyError, SyntaxError, ValueError):
        sys.exit(f"can't work out {text}")


question = json.load(sys.stdin)
given = {}
for item in question["given"]:
    if "formula" in item:  # The student skipped this part, so it's worked out from those before it.
        given[item["part"]] = evaluate(item["formula"], given)
    else:
        given[item["part"]] = evaluate(item["value"], {})
tolerance = Fraction(question.get("method", "within 0").removeprefix("within "))
answer, expected = evaluate(question["answer"], {}), evaluate(question["expected"], given)
difference = subtract(answer, expected)
# The limit shrinks for a number below 1, so that a tiny one isn't lost in the other's rounding.
scale = min(least_size(answer) or 1, least_size(expected) or 1, 1)
if least_size(difference) > tolerance:
    print("wrong")
elif max(map(abs, difference)) <= tolerance + LIMIT * scale:
    print("right")
else:
    sys.exit("too close to tell, after rounding")
