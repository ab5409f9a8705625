#!/usr/bin/env python3
# Checks the built program's reports on full-size formats against Python's exact fractions.
# It reads only the printed text, so it also checks how numbers and formats are written.
#
# usage: oracle.py [SEED [CHAINS]], with the program's path in PROGRAM
import os
import random
import re
import subprocess
import sys
from dataclasses import dataclass
from decimal import Context, Inexact
from fractions import Fraction
from functools import cache
from math import floor, inf, log

sys.set_int_max_str_digits(0)

EXACT = Context(prec=50000, traps=[Inexact])
INTERVAL = r"([\[(])([^,\]]+)(?:, (\S+))?([\])])"
MODES = "even half-away half-zero zero away up down odd".split()
STANDARD = {  # radix, precision, highest exponent
    "e5m2": (2, 3, 15), "bfloat16": (2, 8, 127), "binary16": (2, 11, 15), "tf32": (2, 11, 127),
    "binary32": (2, 24, 127), "binary64": (2, 53, 1023), "x87": (2, 64, 16383),
    "binary128": (2, 113, 16383), "decimal32": (10, 7, 96), "decimal64": (10, 16, 384),
    "decimal128": (10, 34, 6144),
}


@cache
def read_format(name):
    """Returns the radix, the precision, and the lowest and highest exponents of a normal number."""
    if name in STANDARD:
        radix, precision, highest = STANDARD[name]
        return radix, precision, 1 - highest, highest
    family, numbers = name.split("=")
    precision, *rest = map(int, numbers.split(","))
    radix = 2 if family in ("bits", "fixed") else 10
    if family in ("field", "fixed"):
        return radix, precision, precision - rest[0] - 1, precision - rest[0] - 1
    return radix, precision, *(rest or ((-16382, 16383) if radix == 2 else (-6143, 6144)))


def read_number(text):
    if text.endswith("infinity"):
        return -inf if text[0] == "-" else inf
    hexadecimal = re.fullmatch(r"(-?)0x1\.?(\w*)p(\S+)", text)
    if not hexadecimal:
        return Fraction(text)
    sign, digits, exponent = hexadecimal.groups()
    return int(sign + "1" + digits, 16) * Fraction(2) ** (int(exponent) - 4 * len(digits))


@cache
def power(radix, exponent):
    return Fraction(radix) ** exponent


def exponent_of(x, radix):
    exponent = floor(log(x.numerator, radix) - log(x.denominator, radix)) + 1
    while power(radix, exponent) > x:
        exponent -= 1
    return exponent


def step_at(x, name):
    radix, precision, lowest, _ = read_format(name)
    return power(radix, max(exponent_of(abs(x), radix) if x else lowest, lowest) + 1 - precision)


def rounded(x, stage, has_top=True):
    if x in (0, inf, -inf):
        return x
    name, _, mode = stage.partition(":")
    radix, precision, _, highest = read_format(name)
    mode = {"": "even", "up": "away" if x > 0 else "zero", "down": "zero" if x > 0 else "away"}.get(mode, mode)
    step = step_at(x, name)
    whole = x.denominator * step.numerator  # Reducing a long remainder to lowest terms would be slow.
    count, rest = divmod(abs(x.numerator) * step.denominator, whole)
    count += rest > 0 and {
        "even": 2 * rest > whole or (2 * rest == whole and count % 2 == 1),
        "half-away": 2 * rest >= whole, "half-zero": 2 * rest > whole,
        "zero": False, "away": True, "odd": count % 2 == 0,
    }[mode]
    size = count * step
    if has_top and size and exponent_of(size, radix) > highest:
        largest = (radix ** precision - 1) * Fraction(radix) ** (highest + 1 - precision)
        size = largest if mode in ("zero", "odd") else inf
    return size if x > 0 else -size


def trace(x, stages):
    values = [x]
    for stage in stages:
        values.append(rounded(values[-1], stage))
    return values + [rounded(x, stages[-1])]


def place(x, name):
    """Counts the format's values from zero to x."""
    radix, precision, lowest, _ = read_format(name)
    exponents = max(exponent_of(abs(x), radix) - lowest, 0) if x else 0
    count = abs(x) / step_at(x, name) + exponents * (radix ** precision - radix ** (precision - 1))
    return count if x > 0 else -count


def distance(x, stages):
    *_, chained, once = trace(x, stages)
    if chained == once:
        return 0
    if inf in (abs(chained), abs(once)):
        return inf
    name = stages[-1].split(":")[0]
    return abs(place(chained, name) - place(once, name))


def is_too_large(x, stage):
    return rounded(x, stage, has_top=False) != rounded(x, stage)


def is_endless(x):
    return 10 ** x.denominator.bit_length() % x.denominator != 0


def digits_in(x, radix):
    if radix == 2:
        return len(f"{abs(x.numerator):b}".strip("0"))
    return len(EXACT.normalize(EXACT.divide(x.numerator, x.denominator)).as_tuple().digits)


def holds(interval, x):
    opening, start, end, closing = interval
    return (start < x or (start == x and opening == "[")) and (x < end or (x == end and closing == "]"))


def probes(low, high, source, stages):
    """Inputs at and near the ends, and beside some boundaries, mostly final, where a mismatch would be."""
    found = [low, high]
    for stage in [stages[-1]] * 8 + stages[:-1]:
        near = random.choice([low, high, low + (high - low) * Fraction(random.getrandbits(150), 1 << 150)])
        step = step_at(near, stage.split(":")[0]) / 2
        boundary = (near // step + random.randint(-2, 3)) * step
        found += [boundary + side * step / 2 ** random.randint(1, 200) for side in (-1, 0, 1)]
    if source:
        found = [rounded(x, f"{source}:{mode}") for x in found for mode in ("up", "down")]
    return [x for x in found if low <= x <= high]


@dataclass
class Question:
    low: Fraction
    high: Fraction
    source: str  # or None for real numbers
    stages: list
    within: int
    wants_worst: bool

    def has_input(self, x):
        return self.low <= x <= self.high and (not self.source or rounded(x, self.source) == x)

    def differs(self, x, stages=None):
        return distance(x, stages or self.stages) > self.within

    def probes(self, low, high):
        return probes(low, high, self.source, self.stages)


def run_program(arguments):
    print(*arguments)
    return subprocess.run([os.environ["PROGRAM"], *arguments], capture_output=True, text=True)


def read_interval(opening, start, end, closing):
    return opening, read_number(start), read_number(end or start), closing


class Report:
    """The blocks of a report, as they're printed. Each trace is left as text."""

    def __init__(self, run):
        self.text, self.exit_code = run.stdout, run.returncode
        self.ends = list(map(read_number, re.search(r" in \[(.*)\]", self.text)[1].split(", ")))
        self.rows = [(status, read_interval(*interval)) for status, *interval
                     in self.find(rf"^  (safe|all differ|some differ|undecided) +{INTERVAL}")]
        self.too_large = [read_interval(*interval) for interval in self.find(rf"^  {INTERVAL}$")]
        self.worst = re.search(r"^Worst case:\n((?:  [^NT].*\n)*)(  No input is off.\n)?(  The work.*\n)?", self.text, re.M)
        self.examples = self.find(r"^Example \d+:\n((?:  .*\n)+)")
        self.may_have_shorter = "\nThe work limit left shorter examples unchecked.\n" in self.text
        self.traced_inputs = list(map(read_number, self.find(r"^  input +(\S+)")))
        self.safer_chains = [line.split() for line in re.findall(r"^  (\S.*?)  ", self.text.partition("Safer chains")[2], re.M)]

    def find(self, pattern):
        return re.findall(pattern, self.text, re.M)

    def has_row(self, *statuses):
        return any(status in statuses for status, _ in self.rows)


def check_lowest_terms(report):
    """A fraction is printed only if its digits have no end, and then in lowest terms."""
    assert all(str(Fraction(text)) == text and is_endless(Fraction(text)) for text in report.find(r"\d+/\d+"))


def check_heading(question, report):
    assert report.ends == sorted({question.low, question.high})
    differs = report.has_row("all differ", "some differ") or any(map(question.differs, report.traced_inputs))
    assert report.exit_code == (1 if differs else 3 if report.has_row("undecided") else 0), report.text
    assert report.text.startswith({0: "SAFE", 1: "DIFFERS", 3: "UNDECIDED"}[report.exit_code])


def check_rows(question, report, inputs):
    for x in inputs:
        [status] = [status for status, interval in report.rows if holds(interval, x)]
        assert status != ("safe" if question.differs(x) else "all differ"), (x, status)


def check_too_large(question, report, inputs):
    edges = []
    for _, start, end, _ in report.too_large:
        assert question.low <= start <= end <= question.high
        edges += question.probes(question.low, start) + question.probes(end, question.high)
    for x in inputs + edges:
        assert sum(holds(interval, x) for interval in report.too_large) == is_too_large(x, question.stages[-1]), x


def check_trace(question, text):
    """Checks each row of a trace, and returns its input."""
    values = [read_number(line.split("  ")[-1].split()[0]) for line in text.splitlines()]
    x = values[0]
    assert question.has_input(x)
    assert question.low == question.high or not is_endless(x)
    has_distance = question.wants_worst or question.within > 0
    assert values == trace(x, question.stages) + [distance(x, question.stages)] * has_distance, text
    return x


def check_examples(question, report):
    """Returns their inputs."""
    assert bool(report.examples) == report.has_row("all differ", "some differ")
    examples = [check_trace(question, text) for text in report.examples]
    assert all(map(question.differs, examples)), report.examples
    return examples


def check_shortest_first(question, report, examples, inputs):
    radix = read_format(question.source)[0] if question.source else 10
    lengths = [inf if is_endless(x) else digits_in(x, radix) for x in examples]
    assert lengths == sorted(lengths), lengths

    # The inputs that are next to each probe, and a digit shorter than Example 1, mustn't differ.
    if report.may_have_shorter:
        assert lengths[0] > 1
    elif examples and 1 < lengths[0] < inf:
        shorter = f"{'bits' if radix == 2 else 'digits'}={lengths[0] - 1}"
        for x in [rounded(x, f"{shorter}:{mode}") for x in inputs for mode in ("up", "down")]:
            assert not (question.has_input(x) and question.differs(x)), x


def check_safer_chains(question, report, inputs):
    for stages in report.safer_chains:
        assert not any(question.differs(x, stages) for x in random.sample(inputs, min(len(inputs), 50))), stages


def check_worst(question, report, examples, inputs):
    """Returns how far off the worst case is, if the report has one."""
    assert bool(report.worst) == question.wants_worst
    if not report.worst:
        return None

    rows, is_exact, is_cut_short = report.worst.groups()
    worst = distance(check_trace(question, rows), question.stages) if rows else 0
    assert bool(rows) == (worst > 0) and bool(is_exact) == (not rows and not is_cut_short)
    assert not (is_cut_short and worst == inf)
    assert all(distance(x, question.stages) <= worst for x in (examples if is_cut_short else inputs))
    assert is_cut_short or report.exit_code == 3 or (report.exit_code == 1) == (worst > question.within)
    return worst


def check(low, high, source, stages, within=0, wants_worst=False):
    """Checks each block of one report. Returns how far off the worst case is, if it has one."""
    arguments = ["--work=20000", f"--range={low}..{high}"] + ([f"--from={source}"] if source else []) + stages
    run = run_program(arguments + [f"--within={within}"] * (within > 0) + ["--worst"] * wants_worst)
    question = Question(read_number(low), read_number(high), source, stages, within, wants_worst)
    inputs = question.probes(question.low, question.high)
    if "holds no value" in run.stderr:
        assert run.returncode == 2 and not inputs
        return None

    report = Report(run)
    for _, (_, start, end, _) in report.rows:
        inputs += question.probes(start, end)

    check_lowest_terms(report)
    check_heading(question, report)
    check_rows(question, report, inputs)
    check_too_large(question, report, inputs)
    examples = check_examples(question, report)
    inputs += examples
    check_shortest_first(question, report, examples, inputs)
    check_safer_chains(question, report, inputs)
    return check_worst(question, report, examples, inputs)


def any_format():
    return random.choice([
        random.choice(list(STANDARD)), random.choice(list(STANDARD)), f"digits={random.randint(1, 40)}",
        f"bits={random.randint(1, 130)}", f"field={random.randint(1, 38)},{random.randint(-2, 20)}",
        f"fixed={random.randint(1, 100)},{random.randint(0, 60)}",
    ])


def any_chain():
    last, mode = any_format(), random.choice(MODES + ["even"] * 4)
    source = random.choice([None, last, any_format(), any_format()])
    stages = [
        random.choice([any_format(), any_format(), "binary128", source or last])
        + ":" + random.choice([mode, "odd", "even", random.choice(MODES)])
        for _ in range(random.randint(1, 3))
    ]
    return source, stages + [f"{last}:{mode}"]


def check_any_chain():
    source, stages = any_chain()
    exponent = random.choice([random.randint(-6, 6), random.randint(-50, 40)])
    ends = [random.choice(["0", f"{random.randint(-999, 3000)}e{exponent}"]), f"{random.randint(-999, 3000)}e{exponent}"]
    question = *sorted(ends, key=Fraction), source, stages
    check(*question)
    if random.random() < 0.5:
        return

    # The tolerances that matter most are the worst distance and those just below it.
    worst = check(*question, wants_worst=True)
    if worst:
        near = [1, 10 ** 40] if worst == inf else [worst, worst - 1, worst // 2]
        check(*question, within=max(random.choice(near), 1), wants_worst=random.choice([False, True]))


def as_fraction(x):
    factor = random.choice([1, 6, random.getrandbits(100) + 1])
    return f"{x.numerator * factor}/{x.denominator * factor}"


def check_any_fractions():
    """The ends may be far apart, the same, or just beside a final boundary."""
    source, stages = any_chain()
    x, y = (Fraction(random.randint(-999, 3000), random.randint(1, 3000)) for _ in range(2))
    half = step_at(x, stages[-1].split(":")[0]) / 2
    below, above = (x // half * half + side * half / 3 ** random.randint(1, 90) for side in (-1, 1))
    ends = random.choice([[x, y], [x, y], [below, above], [x, above], [below, below], [above, above]])
    check(*map(as_fraction, sorted(ends)), source, stages, random.choice([0, 0, 1]), random.choice([False, True]))


def check_spellings():
    """A fraction gets the report of its decimal and hexadecimal forms. Ends this short take no work."""
    source, stages = any_chain()
    places = random.choice([3, 15, 64])
    counts = sorted(random.randint(-1 << places, 3 << places) for _ in range(2))
    options = ["--work=20000", *stages] + [f"--from={source}"] * bool(source) + random.choice([[], ["--worst"]])
    reports = set()
    for write in [
        lambda n: as_fraction(Fraction(n, 1 << places)),
        lambda n: f"{n * 5 ** places}e-{places}",
        lambda n: f"{n:#x}p-{places}",
    ]:
        run = run_program([f"--range={write(counts[0])}..{write(counts[1])}", *options])
        reports.add((run.returncode, run.stdout, run.stderr))
    assert len(reports) == 1, reports


random.seed(int(sys.argv[1]) if len(sys.argv) > 1 else 1)
chains = int(sys.argv[2]) if len(sys.argv) > 2 else 100
for _ in range(chains):
    check_any_chain()
for _ in range(chains // 2):
    check_any_fractions()
    check_spellings()
