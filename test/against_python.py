#!/usr/bin/env python3
"""Compares the optimized build with Python's decimal module, which shares none of our beliefs."""
import decimal
import random
import sys
from decimal import Decimal

sys.path.insert(0, "test_support")
from calculator import answer_of, any_precision, compare, exponent_of

CASES = 420_000
rng = random.Random(1)


def any_digits(most):
    alphabet = rng.choice(["0123456789", "0123456789", "9", "0", "09", "0005", "4999", "125"])
    return rng.choice("0111234599") + "".join(rng.choices(alphabet, k=rng.randrange(most)))


def any_number():
    number = Decimal(rng.choice("+-") + any_digits(18))
    reach = rng.choice([3, 3, 25, 25, 999])
    first_place = rng.choice([-999, 999]) if rng.random() < 0.05 else rng.randint(-reach, reach)
    return number.scaleb(first_place - number.adjusted())


def expected(precision, operation, a, b):
    context = decimal.Context(precision, decimal.ROUND_HALF_EVEN, traps=[])
    if operation == "divide" and b == 0:
        return "division_by_zero"
    if operation == "round":
        if b < -999:
            return "overflow"
        number = context.quantize(a, Decimal(1).scaleb(-b))
        if number.is_nan():
            return "too_many_digits"
    elif operation == "parse":
        number = context.create_decimal(f"{a}e{b}")
    else:
        number = getattr(context, operation)(a, b)

    # Python writes 6 / 0.02 as 3E+2, where we write it out to 300.
    if operation == "divide" and exponent_of(a) <= 0 < exponent_of(number):
        place = 0 if number == 0 else max(0, number.adjusted() - precision + 1)
        number = number.quantize(Decimal(1).scaleb(place))

    if number == 0 and operation != "round":
        number = Decimal(0).scaleb(max(-999, min(exponent_of(number), 999)))
    if abs(number.adjusted()) > 999:
        return "overflow" if number.adjusted() > 0 else "underflow"
    return answer_of(number, bool(context.flags[decimal.Inexact]))


def any_long_text():
    """Returns up to 45 digits with a point, and an exponent that's often near the range's edge."""
    digits = any_digits(45)
    point = rng.randint(0, len(digits))
    text = rng.choice(["", "+", "-"]) + digits[:point] + "." + digits[point:]
    return text, rng.choice([-999, 0, 999]) - point + rng.randint(-2, 3)


def close_to(number):
    """Returns the same value to another length, or a neighbor, as with a sample at its limit."""
    context = decimal.Context(rng.randint(1, 18))
    near = rng.choice([context.plus, context.next_plus, context.next_minus])(number)
    return near if abs(near.adjusted()) <= 999 else number


def any_case():
    operation = rng.choice(["add", "subtract", "multiply", "divide", "round", "compare", "parse"])
    a, b = any_number(), any_number()
    if operation == "round":
        b = rng.randint(-21, 19) - exponent_of(a)
    elif operation == "parse":
        a, b = any_long_text()
    elif operation == "compare" and rng.random() < 0.7:
        b = close_to(a)
    return any_precision(rng), operation, a, b


def question(precision, operation, a, b):
    return f"{precision} {operation} {a} {b}"


compare([any_case() for _ in range(CASES)], question, expected)
