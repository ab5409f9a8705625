#!/usr/bin/env python3
# Checks that the work limit bounds a whole run, with its report, wherever the numbers are. The same
# limit mustn't take much longer in any radix, at any magnitude, than it does for numbers near 1.
# Times are the processor's, and are compared with each other, so a slow or busy machine passes too.
#
# usage: pace.py, with the program's path in PROGRAM
import itertools
import os
import resource
import subprocess
import sys

sys.set_int_max_str_digits(0)

WORK = 20000
SLOWER_AT_MOST = 15

# For each radix, a format for the inputs, a stage and a last stage, all with the widest exponents.
BINARY = [f"bits={precision},-40000,40000" for precision in (200, 113, 64)]
DECIMAL = [f"digits={precision},-40000,40000" for precision in (60, 45, 20)]


def seconds(arguments):
    before = resource.getrusage(resource.RUSAGE_CHILDREN)
    run = subprocess.run([os.environ["PROGRAM"], f"--work={WORK}", *arguments], stdout=subprocess.DEVNULL)
    after = resource.getrusage(resource.RUSAGE_CHILDREN)
    assert run.returncode == 1, run
    return after.ru_utime + after.ru_stime - before.ru_utime - before.ru_stime


def ranges_near(exponent):
    """A decade, and a narrow range that's typed in each radix."""
    twos = exponent * 33 // 10
    return [f"1e{exponent}..10e{exponent}", f"1e{exponent}..1.001e{exponent}", f"0x1p{twos}..0x1.004p{twos}"]


def commands():
    for (source, stage, _), (_, _, last) in itertools.product([BINARY, DECIMAL], repeat=2):
        farthest = 39000 if stage in DECIMAL and last in DECIMAL else 12000
        for exponent in [-farthest, -4900, 4900, farthest]:
            for span, inputs, listing in itertools.product(
                ranges_near(exponent), [[], [f"--from={source}"]], ["--all", "--examples=2000"]
            ):
                yield [listing, f"--range={span}", *inputs, stage, last]

        # A tolerance and the worst case have the most to do if the last stage is the finer one.
        for span, inputs in itertools.product(ranges_near(-farthest) + ranges_near(farthest), [[], [f"--from={source}"]]):
            yield ["--all", "--within=1000", "--worst", f"--range={span}", *inputs, last, stage]

        # A narrow range that ends at a long fraction, whose digits have no end.
        for exponent in [-4900, 0, 4900]:
            top, bottom = 1001 * 10 ** max(exponent, 0) * 3 ** 120000 + 1, 1000 * 10 ** max(-exponent, 0) * 3 ** 120000
            yield ["--all", f"--range=1e{exponent}..{top}/{bottom}", stage, last]


def seconds_near_one():
    return seconds(["--all", "--range=1..2", "digits=20", "double"])


allowed = SLOWER_AT_MOST * max(seconds_near_one() for _ in range(3))
for command in commands():
    taken = seconds(command)
    if taken > allowed:  # The machine's load may have changed, so both are timed again, back to back.
        allowed, taken = SLOWER_AT_MOST * seconds_near_one(), seconds(command)
    assert taken <= allowed, f"{' '.join(word[:50] for word in command)} took {taken:.1f} s, and {allowed:.1f} s is allowed"
