#!/usr/bin/env python3
"""Checks the built program's reports against exact fractions and a different stability test.

The reference maps the circle onto the imaginary axis and applies Routh's criterion, so it shares no
step with Schur-Cohn.
"""
import os
import random
import re
import subprocess
from collections import Counter
from dataclasses import dataclass
from fractions import Fraction
from functools import reduce


# ---- The model ----


def multiply(left, right):
    product = [0] * (len(left) + len(right) - 1)
    for i, a in enumerate(left):
        for j, b in enumerate(right):
            product[i + j] += a * b
    return product


def is_inside(polynomial, radius):
    # Substitute z = radius (s + 1) / (s - 1) by Horner's rule.
    mapped, power = [polynomial[0]], [1]
    for term in polynomial[1:]:
        power = multiply(power, [1, -1])
        mapped = [a + term * b for a, b in zip(multiply(mapped, [radius, radius]), power)]

    upper, lower = mapped[0::2], mapped[1::2]
    while lower:
        if upper[0] * lower[0] <= 0:
            return False
        below = zip(upper[1:], lower[1:] + [0])
        upper, lower = lower, [a - b * upper[0] / lower[0] for a, b in below]
    return True


def multiply_out(ratios):
    return [reduce(multiply, sides) for sides in zip(*ratios)]


def exactly(ratio):
    return [[Fraction(term) for term in side] for side in ratio]


def quantize(controller, width):
    for bits in reversed(range(width)):
        above, below = ([round(c / controller[1][0] * 2**bits) for c in side] for side in controller)
        if all(-(2 ** (width - 1)) <= word < 2 ** (width - 1) for word in above + below[1:]):
            return bits, (above, below)
    return None, None


def in_decimals(words, places):
    def spelled(word, lead):
        digits = round(Fraction(word, lead) * 10**places)
        whole, fraction = divmod(abs(digits), 10**places)
        return f"{'-' if digits < 0 else ''}{whole}.{fraction:0{places}}".rstrip("0").rstrip(".")

    return [[[spelled(word, below[0]) for word in side] for side in (above, below)] for above, below in words]


def written(ratio):
    return " / ".join("[" + " ".join(map(str, side)) + "]" for side in ratio)


def written_cascade(sections):
    return " * ".join(written(ratio) + (f" @ {fixed}" if fixed else "") for ratio, fixed in sections)


# ---- Drawing a loop ----


def random_ratio(rng, order):
    denominator = [rng.choice([1, 1, -2, 0.3])]
    for _ in range(order):
        denominator = multiply(denominator, [1, -rng.choice([1, 0.99, rng.uniform(-1, 1), 0])])
    gain = 10 ** rng.uniform(-3, 0.7)
    numerator = [rng.uniform(-gain, gain) for _ in denominator]
    digits = rng.choice([2, 6, 17])
    return [[f"{term:.{digits}g}" for term in side] for side in (numerator, denominator)]


def lone_ratios(rng):
    return [(random_ratio(rng, rng.randint(0, 4)), None)], [random_ratio(rng, rng.randint(0, 6))]


def cascades(rng):
    """Returns the sections, each with its fixed width or None, and the plant's factors."""
    fixed = [None] + [rng.choice([None, None, 2, 7, 24, 70]) for _ in range(rng.randint(0, 3))]
    sections = [(random_ratio(rng, rng.randint(0, 2)), width) for width in fixed]
    factors = [random_ratio(rng, rng.randint(0, 2)) for _ in range(rng.randint(1, 2))]
    if rng.random() < 0.5:
        # A zero that isn't causal by itself, and a pole that it may cancel.
        zero, pole = (["1", rng.choice(["-1", "-0.95", "0.5"])] for _ in range(2))
        factors += [[zero, ["1"]], [["0", "0.5"], pole]]
    rng.shuffle(sections)
    rng.shuffle(factors)
    return sections, factors


def faint_cascades(rng):
    """The same, with much of the gain moved to the plant, so that the controller's places matter."""
    sections, factors = cascades(rng)
    shift = rng.randint(2, 9)
    gain = [[f"{rng.uniform(1, 9):.3f}e-{shift}"], ["1"]]
    return sections + [(gain, 48)], factors + [[[f"1e{shift}"], ["1"]]]


@dataclass
class Case:
    """A loop as it's written, and the widths and the rate to ask for."""

    sections: list
    factors: list
    widths: list
    required: str

    def options(self):
        return ["--widths", ",".join(map(str, self.widths)), "--decay", self.required]

    def plant_line(self):
        return f"plant = {' * '.join(map(written, self.factors))}"

    def source(self):
        return f"controller = {written_cascade(self.sections)}\n{self.plant_line()}\n"

    def last_line(self, ratios):
        """Writes these ratios in the sections' places, with their fixed widths."""
        fixed = [width for _, width in self.sections]
        return f"controller = {written_cascade(zip(ratios, fixed))}\n"


def draw_case(rng, draw_loop):
    sections, factors = draw_loop(rng)
    widths = sorted(rng.sample(range(2, 20), 5)) + [rng.randint(20, 140)]
    return Case(sections, factors, widths, rng.choice(["1", "0.99", "0.9", "0.7654321"]))


# ---- Running the program, and reading its report ----


def run_program(options, source):
    return subprocess.run([os.environ["PROGRAM"], *options], input=source, capture_output=True, text=True)


def parse_report(report):
    """Returns the table's lines, the cells of each, and what follows the table."""
    _, table, ending = report.split("\n\n")
    lines = table.splitlines()
    return lines, [line.split(maxsplit=2) for line in lines], ending


def expand(runs):
    ends = (run.split("-") for run in runs.split(","))
    return [width for run in ends for width in range(int(run[0]), int(run[-1]) + 1)]


def zeros(line):
    """Returns whether each coefficient on a last line is 0."""
    return [Fraction(term) == 0 for terms in re.findall(r"\[(.*?)\]", line) for term in terms.split()]


# ---- Checking each part ----


def check_layout(lines, cells):
    heading, _, *rows = cells
    column = max(len(row[1]) for row in [heading, *rows])
    for line, row in zip(lines, cells):
        assert line == f"{row[0]:>5}  {row[1]:>{column}}  {row[2]}"


def check_verdict(case, sections, text):
    factors, required = [exactly(ratio) for ratio in case.factors], Fraction(case.required)
    above, below = multiply_out(sections + factors)
    assert not any(above[: -len(below)]), "the loop isn't causal"
    poles = [Fraction(a + b) for a, b in zip(above[-len(below) :], below, strict=True)]
    verdict, _, bound = (part.strip() for part in text.partition("<"))
    if poles[0] == 0:
        assert verdict == "ill-posed"
    elif not is_inside(poles, 1):
        assert verdict == "not stable"
    else:
        assert verdict == ("passes" if is_inside(poles, required) else "too slow")
        below = Fraction(bound) - Fraction(1, 10 ** (len(bound) - 2))
        assert is_inside(poles, Fraction(bound)) and Fraction(bound) < 1
        assert below == 0 or not is_inside(poles, below)
        assert verdict == "too slow" or Fraction(bound) <= required
    return verdict


def check_exact_row(case, cells):
    assert cells[:2] == ["exact", "-"]
    check_verdict(case, [exactly(ratio) for ratio, _ in case.sections], cells[2])


@dataclass
class Trial:
    """A width's row once it's been checked, with the model's integers."""

    width: int
    bits: str
    words: list
    verdict: str
    verdict_and_bound: str


def check_width_row(case, width, cells):
    shown_width, shown_bits, text = cells
    points, words = zip(*(quantize(exactly(ratio), fixed or width) for ratio, fixed in case.sections))
    bits = "/".join("-" if point is None else str(point) for point in points)
    assert (shown_width, shown_bits) == (str(width), bits)
    verdict = check_verdict(case, list(words), text) if all(words) else "overflows"
    assert text.startswith(verdict)
    return Trial(width, bits, list(words), verdict, text)


def check_ending(case, passing, ending):
    if not passing:
        assert ending == "No tested width passes.\n"
        return

    listed = ending.splitlines()[0].removeprefix("Passing widths: ")
    assert expand(listed) == [trial.width for trial in passing]
    best = passing[0]
    names = ["the"] if len(best.words) == 1 else [f"section {i + 1}'s" for i in range(len(best.words))]
    assert ending.splitlines(keepends=True)[1:] == [
        f"Recommended: {best.width} bits, with {best.bits} fraction bit{'' if best.bits == '1' else 's'}\n",
        *(
            f"Warning: {name} numerator is zero at this width, so the controller does nothing.\n"
            for name, (above, _) in zip(names, best.words)
            if not any(above)
        ),
        case.last_line(best.words),
    ]


def check_decimals(case, best, plain):
    """Checks the run with --decimals against the plain one, and returns which form it took."""
    run = run_program([*case.options(), "--decimals"], case.source())
    assert (run.returncode, run.stderr) == (plain.returncode, plain.stderr)
    if best is None:
        assert run.stdout == plain.stdout
        return "no last line"

    def line(places):
        return case.last_line(in_decimals(best.words, places))

    def exact_row(controller):
        pasted = run_program([*case.options(), "--widths", "2"], controller + case.plant_line())
        return pasted.stdout.splitlines()[3].split(maxsplit=2)[2]

    *earlier, last = run.stdout.splitlines(keepends=True)
    assert earlier == plain.stdout.splitlines(keepends=True)[:-1]
    assert exact_row(last) == best.verdict_and_bound
    assert zeros(last) == zeros(plain.stdout.splitlines()[-1])

    # No width here has more than 140 fraction bits, so that many places are exact.
    is_enough = exact_row(line(8)) == best.verdict_and_bound and zeros(line(8)) == zeros(line(140))
    assert last == line(8 if is_enough else 140)
    return "eight places" if is_enough else "exact decimals"


def check_case(case):
    """Returns the widths' verdicts, and the form that --decimals took."""
    run = run_program(case.options(), case.source())
    lines, cells, ending = parse_report(run.stdout)
    _, exact, *rows = cells

    check_layout(lines, cells)
    check_exact_row(case, exact)
    trials = [check_width_row(case, width, row) for width, row in zip(case.widths, rows, strict=True)]
    passing = [trial for trial in trials if trial.verdict == "passes"]
    assert run.returncode == (0 if passing else 1)
    check_ending(case, passing, ending)
    form = check_decimals(case, passing[0] if passing else None, run)
    return [trial.verdict for trial in trials] + [form]


for draw in lone_ratios, cascades, faint_cascades:
    seen = Counter()
    for seed in range(400):
        case = draw_case(random.Random(seed), draw)
        try:
            seen.update(check_case(case))
        except Exception:
            print(f"seed {seed}:", case.options(), case.source(), sep="\n")
            raise
    print(draw.__name__, dict(seen))
    assert all(seen[verdict] > 0 for verdict in ("passes", "too slow", "not stable", "overflows"))
    assert seen["eight places"] > 0 and seen["no last line"] > 0
    assert seen["exact decimals"] > 0 or draw is not faint_cascades
