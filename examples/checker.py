#!/usr/bin/env python3
"""A small checker for arithmetic, to try the marker with. It knows + - * / ^ and brackets.

A checker reads one question as JSON, and prints "right" or "wrong". It exits with an error at
anything that it can't decide, so that a teacher looks at it. To start one of your own, keep `main`,
and replace `evaluate` and `verdict` with your own mathematics.
"""
import ast
import decimal
import json
import operator
import sys
from fractions import Fraction


def main():
    question = json.load(sys.stdin)

    # These are the earlier parts that `expected` may name.
    given = {}
    for item in question["given"]:
        if "formula" in item:  # The student skipped it, so it's worked out from those before it.
            given[item["part"]] = evaluate(item["formula"], given)
        else:
            given[item["part"]] = evaluate(item["value"], {})

    tolerance = Fraction(question.get("method", "within 0").removeprefix("within "))
    answer = evaluate(question["answer"], {})
    expected = evaluate(question["expected"], given)
    print(verdict(answer, expected, tolerance))


# Numbers that can't be told apart are equal if they're sure to be this close.
LIMIT = Fraction(1, 10**100)


def verdict(answer, expected, tolerance):
    difference = subtract(answer, expected)
    if difference.least_size() > tolerance:
        return "wrong"

    # The limit shrinks for a number below 1, so that a tiny one isn't lost in the other's rounding.
    scale = min(answer.least_size() or 1, expected.least_size() or 1, 1)
    if difference.greatest_size() <= tolerance + LIMIT * scale:
        return "right"
    sys.exit("too close to tell, after rounding")


# An answer is a student's text, so it's walked as a tree and never passed to eval.
def evaluate(text, names):
    source = text.replace("^", "**")

    def walk(node):
        if isinstance(node, ast.Constant) and type(node.value) in (int, float):
            return Number(Fraction(ast.get_source_segment(source, node)))
        if isinstance(node, ast.Name):
            return names[node.id]
        if isinstance(node, ast.UnaryOp):
            return OPERATORS[type(node.op)](walk(node.operand))
        if isinstance(node, ast.BinOp):
            return OPERATORS[type(node.op)](walk(node.left), walk(node.right))
        raise ValueError

    try:
        return walk(ast.parse(source, mode="eval").body)
    except (ArithmeticError, KeyError, SyntaxError, ValueError):
        sys.exit(f"can't work out {text}")


# The rest is arithmetic. It's exact, except that a root that doesn't come out exactly is taken to
# this many digits.
DIGITS = 200
decimal.getcontext().prec = DIGITS

# A result that's too small for a Decimal is an error, and doesn't become 0.
decimal.getcontext().traps[decimal.Underflow] = True


class Number:
    """A value that's sure to lie from `low` to `high`, which are the same if it's exact."""

    def __init__(self, *fractions):
        self.low, self.high = min(fractions), max(fractions)
        self.is_exact = self.low == self.high

    def is_whole(self):
        return self.is_exact and self.low.denominator == 1

    def may_be_zero(self):
        return self.low <= 0 <= self.high

    def least_size(self):
        return max(self.low, -self.high, 0)

    def greatest_size(self):
        return max(-self.low, self.high)

    def ends(self):
        return [self.low] if self.is_exact else [self.low, self.high]

    def decimal_ends(self):
        """Returns a Decimal at or below the number, and one at or above it."""
        down = decimal.Context(DIGITS, decimal.ROUND_FLOOR)
        up = decimal.Context(DIGITS, decimal.ROUND_CEILING)
        return {
            down.divide(self.low.numerator, self.low.denominator),
            up.divide(self.high.numerator, self.high.denominator),
        }


# The extremes of a sum, a difference, a product or a quotient are at its operands' ends.
def on_ends(operation):
    return lambda left, right: Number(*[operation(x, y) for x in left.ends() for y in right.ends()])


add, subtract, multiply = on_ends(operator.add), on_ends(operator.sub), on_ends(operator.mul)


def negate(number):
    return Number(*[-end for end in number.ends()])


def divide(number, divisor):
    if divisor.may_be_zero():
        raise ZeroDivisionError
    return on_ends(operator.truediv)(number, divisor)


def power(base, exponent):
    if exponent.is_exact and exponent.low == 0:
        return Number(Fraction(1))
    if base.may_be_zero() and exponent.low <= 0:
        raise ZeroDivisionError
    if base.low < 0 and not exponent.is_whole():
        raise ValueError
    return exact_power(base, exponent) or rounded_power(base, exponent)


def exact_power(base, exponent):
    """Returns None unless both numbers are exact, and any root comes out exactly."""
    if not (base.is_exact and exponent.is_exact):
        return None
    root = base.low if exponent.is_whole() else exact_root(base.low, exponent.low.denominator)
    return None if root is None else Number(root**exponent.low.numerator)


def rounded_power(base, exponent):
    # The extremes are at the ends, or at a base of 0. Each may be out in its last digit.
    bases = base.decimal_ends() | ({decimal.Decimal(0)} if base.may_be_zero() else set())
    exponents = {exponent.low.numerator} if exponent.is_whole() else exponent.decimal_ends()
    powers = [Fraction(x**y) for x in bases for y in exponents]
    error = Fraction(1, 10 ** (DIGITS - 2))
    return Number(*[each * (1 + sign * error) for each in powers for sign in (-1, 1)])


def exact_root(value, degree):
    root = Fraction(whole_root(value.numerator, degree), whole_root(value.denominator, degree))
    return root if root**degree == value else None


def whole_root(whole, degree):
    """Returns the root, rounded down, by Newton's method."""
    if whole.bit_length() <= degree:
        return min(whole, 1)
    root = 2 ** (whole.bit_length() // degree + 1)
    while (closer := ((degree - 1) * root + whole // root ** (degree - 1)) // degree) < root:
        root = closer
    return root


OPERATORS = {
    ast.Add: add, ast.Sub: subtract, ast.Mult: multiply, ast.Div: divide, ast.Pow: power,
    ast.USub: negate, ast.UAdd: lambda number: number,
}

if __name__ == "__main__":
    main()
