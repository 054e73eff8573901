#!/usr/bin/env python3
"""Compares a series' figures with Python's fractions and decimal modules, for counts of readings
that are too large for the longhand version."""
import decimal
import random
import sys
from decimal import Decimal
from fractions import Fraction

sys.path.insert(0, "test_support")
from calculator import answer_of, any_precision, compare, exponent_of

CASES = 60_000
rng = random.Random(1)

# No inexact figure is close enough to a tie for rounding at this precision to make it one.
decimal.setcontext(decimal.Context(300, traps=[]))


def any_readings():
    """Returns each reading with how many times it's taken."""
    base = rng.choice([-3, 0, 0, 5, -999, 999])
    reach = rng.choice([0, 1, 5, 14])
    length = rng.choice([1, 2, 5, 18])
    most = rng.choice([1, 1, 4, 1000, 400_000_000])
    alphabet = rng.choice(["0123456789", "9", "09", "05", "125"])
    readings = []
    for _ in range(rng.randint(1, 5)):
        number = Decimal(rng.choice("++-") + "".join(rng.choices(alphabet, k=length)))
        first_place = max(-999, min(base + rng.randint(-reach, reach), 999))
        readings.append((number.scaleb(first_place - number.adjusted()), rng.randint(1, most)))
    return readings


def true_value(statistic, values, count):
    total = sum(value * copies for value, copies in values)
    if statistic == "total":
        return Decimal(total)
    if statistic == "range":
        return Decimal(max(values)[0] - min(values)[0])
    if statistic == "mean":
        return Decimal(total) / count
    mean = Fraction(total, count)
    variance = sum((value - mean) ** 2 * copies for value, copies in values) / (count - 1)
    return (Decimal(variance.numerator) / variance.denominator).sqrt()


def expected(precision, statistic, places, readings):
    count = 0
    for taken, (_, copies) in enumerate(readings, 1):
        count += copies
        if count > 10**9:
            return "too_many_readings"
        place = min(exponent_of(number) for number, _ in readings[:taken])
        values = [(int(number.scaleb(-place)), times) for number, times in readings[:taken]]
        if any(abs(value) >= 10**27 for value, _ in values):
            return "too_many_digits"
    if statistic == "standard_deviation" and count == 1:
        return "too_few_readings"

    context = decimal.Context(precision, decimal.ROUND_HALF_EVEN, traps=[])
    full = true_value(statistic, values, count).scaleb(place)
    if places is None:
        number = context.plus(full) if full else Decimal(0).scaleb(max(place, -999))
    elif places < -999:
        return "overflow"
    else:
        number = context.quantize(full, Decimal(1).scaleb(-places))

    if number.is_nan():
        return "too_many_digits"
    if abs(number.adjusted()) > 999:
        return "overflow" if number.adjusted() > 0 else "underflow"
    return answer_of(number, bool(context.flags[decimal.Inexact]))


def any_case():
    readings = any_readings()
    statistic = rng.choice(["total", "range", "mean", "standard_deviation", "standard_deviation"])
    places = rng.choice([None, rng.randint(-4, rng.choice([3, 19])) - readings[0][0].adjusted()])
    return any_precision(rng), statistic, places, readings


def question(precision, statistic, places, readings):
    listed = ",".join(f"{number}*{copies}" for number, copies in readings)
    return f"{precision} {statistic} {listed} {'-' if places is None else places}"


compare([any_case() for _ in range(CASES)], question, expected)
