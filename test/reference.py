#!/usr/bin/env python3
"""Checks the built program's reports against exact fractions and a different stability test.

The reference maps the circle onto the imaginary axis and applies Routh's criterion, so it shares no
step with Schur-Cohn.
"""
import os
import random
import subprocess
from collections import Counter
from fractions import Fraction


def multiply(left, right):
    product = [0] * (len(left) + len(right) - 1)
    for i, a in enumerate(left):
        for j, b in enumerate(right):
            product[i + j] += a * b
    return product


def is_inside(polynomial, radius):
    # Substitute z = radius (s + 1) / (s - 1) by Horner's rule.
    mapped, power = [polynomial[0]], [1]
    for term in polynomial[1:]:
        power = multiply(power, [1, -1])
        mapped = [a + term * b for a, b in zip(multiply(mapped, [radius, radius]), power)]

    upper, lower = mapped[0::2], mapped[1::2]
    while lower:
        if upper[0] * lower[0] <= 0:
            return False
        below = zip(upper[1:], lower[1:] + [0])
        upper, lower = lower, [a - b * upper[0] / lower[0] for a, b in below]
    return True


def check_verdict(text, controller, plant, required):
    products = [multiply(controller[i], plant[i]) for i in (0, 1)]
    poles = [Fraction(a + b) for a, b in zip(*products)]
    verdict, _, bound = (part.strip() for part in text.partition("<"))
    if poles[0] == 0:
        assert verdict == "ill-posed"
    elif not is_inside(poles, 1):
        assert verdict == "not stable"
    else:
        assert verdict == ("passes" if is_inside(poles, required) else "too slow")
        below = Fraction(bound) - Fraction(1, 10 ** (len(bound) - 2))
        assert is_inside(poles, Fraction(bound)) and Fraction(bound) < 1
        assert below == 0 or not is_inside(poles, below)
        assert verdict == "too slow" or Fraction(bound) <= required
    return verdict


def quantize(controller, width):
    for bits in reversed(range(width)):
        above, below = ([round(c / controller[1][0] * 2**bits) for c in side] for side in controller)
        if all(-(2 ** (width - 1)) <= word < 2 ** (width - 1) for word in above + below[1:]):
            return bits, (above, below)
    return None, None


def written(ratio):
    return " / ".join("[" + " ".join(map(str, side)) + "]" for side in ratio)


def random_ratio(rng, order):
    denominator = [rng.choice([1, 1, -2, 0.3])]
    for _ in range(order):
        denominator = multiply(denominator, [1, -rng.choice([1, 0.99, rng.uniform(-1, 1), 0])])
    gain = 10 ** rng.uniform(-3, 0.7)
    numerator = [rng.uniform(-gain, gain) for _ in denominator]
    digits = rng.choice([2, 6, 17])
    return [[f"{term:.{digits}g}" for term in side] for side in (numerator, denominator)]


def expand(runs):
    ends = (run.split("-") for run in runs.split(","))
    return [width for run in ends for width in range(int(run[0]), int(run[-1]) + 1)]


def check_loop(rng, seen):
    texts = random_ratio(rng, rng.randint(0, 4)), random_ratio(rng, rng.randint(0, 6))
    controller, plant = ([[Fraction(term) for term in side] for side in ratio] for ratio in texts)
    widths = sorted(rng.sample(range(2, 20), 5)) + [rng.randint(20, 140)]
    required = rng.choice(["1", "0.99", "0.9", "0.7654321"])
    options = ["--widths", ",".join(map(str, widths)), "--decay", required]
    source = f"controller = {written(texts[0])}\nplant = {written(texts[1])}\n"
    print(options, source, sep="\n", file=open("last-case", "w"))
    run = subprocess.run([os.environ["PROGRAM"], *options], input=source, capture_output=True, text=True)

    _, table, ending = run.stdout.split("\n\n")
    exact, *rows = (line.split(maxsplit=2) for line in table.splitlines()[1:])
    check_verdict(exact[2], controller, plant, Fraction(required))
    passing = []
    for width, (shown_width, shown_bits, text) in zip(widths, rows, strict=True):
        bits, words = quantize(controller, width)
        assert (shown_width, shown_bits) == (str(width), str(bits) if words else "-")
        verdict = check_verdict(text, words, plant, Fraction(required)) if words else "overflows"
        assert text.startswith(verdict)
        seen[verdict] += 1
        if verdict == "passes":
            passing.append((width, bits, words))

    assert run.returncode == (0 if passing else 1)
    if passing:
        listed = ending.splitlines()[0].removeprefix("Passing widths: ")
        assert expand(listed) == [width for width, _, _ in passing]
        width, bits, words = passing[0]
        assert f"Recommended: {width} bits, with {bits} fraction bit" in ending
        assert ending.endswith(f"controller = {written(words)}\n")
    else:
        assert ending == "No tested width passes.\n"


seen = Counter()
for seed in range(400):
    try:
        check_loop(random.Random(seed), seen)
    except Exception:
        print(f"seed {seed}:", open("last-case").read())
        raise
print(dict(seen))
assert all(seen[verdict] > 0 for verdict in ("passes", "too slow", "not stable", "overflows"))
