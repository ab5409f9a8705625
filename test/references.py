#!/usr/bin/env python3
# Follows single inputs through the built program, and compares each printed number with what
# Python's decimal module, float() and struct give. The proofs rest on this project's own definition
# of rounding and stop before the text, so this checks both against other people's code.
#
# usage: references.py [SEED [INPUTS]], with the program's path in PROGRAM
import decimal
import math
import os
import random
import struct
import subprocess
import sys
from decimal import Decimal

EXACT = decimal.Context(prec=decimal.MAX_PREC, traps=[decimal.Inexact])
decimal.setcontext(EXACT)

MODES = {
    "even": decimal.ROUND_HALF_EVEN, "half-away": decimal.ROUND_HALF_UP,
    "half-zero": decimal.ROUND_HALF_DOWN, "zero": decimal.ROUND_DOWN, "away": decimal.ROUND_UP,
    "up": decimal.ROUND_CEILING, "down": decimal.ROUND_FLOOR,
}
DECIMALS = {  # precision, lowest and highest exponents
    "decimal32": (7, -95, 96), "decimal64": (16, -383, 384), "digits=3,-4,5": (3, -4, 5),
    "digits=1,-2,2": (1, -2, 2), "field=4,3": (4, 0, 0),
}
NARROW = {"float": ("<f", "<I", 0x7F800000), "half": ("<e", "<H", 0x7C00)}  # and infinity's bits


def read(text):
    if "0x" not in text:
        return Decimal(text)
    mantissa, exponent = text.split("p")
    whole, _, fraction = mantissa.partition(".")
    twos = int(exponent) - 4 * len(fraction)
    return int(whole + fraction, 16) * (Decimal(2) ** twos if twos >= 0 else Decimal("0.5") ** -twos)


def expect_trace(text, stages, expected, is_too_large):
    """`expected` has the input, the value after each stage and the result of rounding once."""
    run = subprocess.run([os.environ["PROGRAM"], f"--input={text}", *stages], capture_output=True, text=True)
    trace, _, warning = run.stdout.partition("\nToo large for ")
    printed = [read(line.split("  ")[-1].split()[0]) for line in trace.splitlines()[1:]]
    assert printed == expected, (text, stages, run, expected)
    warned = [read(line.strip(" []")) for line in warning.splitlines()[1:]]
    assert warned == ([expected[0]] if is_too_large else []), (text, stages, run)
    assert run.returncode == (expected[-2] != expected[-1]), run


def check_decimal():
    stages, contexts = [], []
    for _ in range(2):
        name, mode = random.choice(list(DECIMALS)), random.choice(list(MODES))
        precision, lowest, highest = DECIMALS[name]
        stages.append(f"{name}:{mode}")
        contexts.append(decimal.Context(precision, MODES[mode], lowest, highest, traps=[]))

    # Runs of 9s and 0s make ties and carries, and the exponents are near subnormals or overflow.
    first, last = contexts
    edge = random.choice(contexts)
    digits = random.choice(["9" * edge.prec, "1".ljust(edge.prec, "0"), str(random.getrandbits(64))[:edge.prec]])
    digits += random.choice(["", "5", "50000000001", "49999999999", "00000000001"])
    exponent = random.choice([edge.Emin - random.randint(0, edge.prec + 1), edge.Emax, edge.Emax + 1, 0])
    point = random.randint(0, len(digits))
    text = f"{random.choice(['', '-', '+'])}{digits[:point]}.{digits[point:]}e{exponent + 1 - point}"
    x = Decimal(text)
    once = last.plus(x)
    is_too_large = last.flags[decimal.Overflow]
    expect_trace(text, stages, [x, first.plus(x), last.plus(first.plus(x)), once], is_too_large)


def narrowed(x, name):
    code = NARROW[name][0]
    try:
        return struct.unpack(code, struct.pack(code, x))[0]
    except OverflowError:
        return math.copysign(math.inf, x)


def check_binary():
    # A double that's at or beside a midpoint of the narrow format, perhaps its first or its last.
    name = random.choice(list(NARROW))
    code, bits_code, infinity = NARROW[name]
    bits = random.choice([1, 2, infinity - 1, random.randrange(1, 2048), random.randrange(1, infinity)])
    below, value = (struct.unpack(code, struct.pack(bits_code, n))[0] for n in (bits - 1, bits))
    middle = random.choice([-1, 1]) * (value + random.choice([-1, 1]) * (value - below) / 2)
    x = random.choice([middle, math.nextafter(middle, -math.inf), math.nextafter(middle, math.inf)])
    once = narrowed(x, name)
    values = [x, narrowed(x, "float"), narrowed(narrowed(x, "float"), name), once]
    expect_trace(x.hex(), ["float", name], [Decimal(value) for value in values], math.isinf(once))

    # Python reads a decimal as the nearest double.
    text = f"{random.randint(-10**20, 10**20)}e{random.choice([-344, -340, -328, -20, 288, 289])}"
    expect_trace(text, ["double", "double"], [Decimal(text)] + 3 * [Decimal(float(text))], math.isinf(float(text)))


random.seed(int(sys.argv[1]) if len(sys.argv) > 1 else 1)
for _ in range(int(sys.argv[2]) if len(sys.argv) > 2 else 400):
    check_decimal()
    check_binary()
