#!/usr/bin/env python3
"""Runs large loops, whose poles are known, through the built program on one core and on all."""
import os
import subprocess
from decimal import Decimal
from fractions import Fraction


def run(source, *options):
    outputs = {
        subprocess.run(
            [os.environ["PROGRAM"], *options],
            input=source,
            capture_output=True,
            text=True,
            env=os.environ | cores,
            timeout=50,
        ).stdout
        for cores in ({}, {"STET_CORES": "1"})
    }
    assert len(outputs) == 1, "the report depends on the number of cores"
    return outputs.pop()


def loop_with_poles(last_pair):
    """Returns a loop of order 40 whose largest poles are those of this quadratic."""
    poles = last_pair
    for k in range(19):
        a, b, c = 100, 17 * (k - 9), 64 + k % 7
        poles = [a * x + b * y + c * z for x, y, z in zip(poles + [0, 0], [0] + poles + [0], [0, 0] + poles)]

    # Every width holds a gain of 1 exactly, and closing the loop adds the 1 back.
    denominator = " ".join(map(str, poles[:-1] + [poles[-1] - 1]))
    return f"controller = [1] / [1] plant = [1] / [{denominator}]"


# The largest poles have the magnitudes 0.95 and then exactly 1.
report = run(loop_with_poles([10000, -12000, 9025]), "-w", "8-15")
assert report.count("passes      < 0.950001\n") == 9, report
report = run(loop_with_poles([25, -30, 25]), "-w", "8-15")
assert report.count("not stable") == 9, report

# The widest word, and the largest exponents.
report = run("controller = [0.3] / [1] plant = [1] / [1 -1.3]", "-w", "65532-65535")
assert "Passing widths: 65533-65534\n" in report, report[:500]
report = run("controller = [1] / [1] plant = [1e-9999] / [1 -1]", "-w", "16")
assert f"passes      < 0.{'9' * 9999}1\n" in report, report[:500]
report = run("controller = [1e9999] / [1e-9999] plant = [1] / [1 0]", "-w", "16,65535")
assert report.count("overflows") == 2, report

# A long cascade, with the widest fixed word. Its first pole is the largest, and no zero moves it.
sections = " * ".join(["[0.5 0] / [1 -0.75]"] + ["[0.5 -0.25] / [1 -0.5]"] * 15)
report = run(f"controller = {sections} * [0] / [1] @ 65535 plant = [1] / [1]", "-w", "8")
assert f"{'7/' * 16}65534  passes      < 0.750001\n" in report, report[:500]

# Thousands of sections and factors, whose gains multiply to 1.
sections = " * ".join(["[2] / [1] @ 3", "[0.5] / [1]"] * 1000)
factors = " * ".join(["[0.1] / [1]", "[10] / [1]"] * 1000)
report = run(f"controller = {sections} plant = {factors} * [0.25] / [1 -1]")
assert report.count("passes      < 0.750001\n") == 32, report[:500]
report = run(f"controller = {sections} plant = {factors} * [0.25] / [1 -1]", "-w", "8", "--decimals")
assert report.endswith(f"\ncontroller = {sections}\n"), report[:500]

# The widest word in decimals. Eight places do for the first plant, but put the second on the edge.
report = run("controller = [0.3] / [1] plant = [1] / [1 -0.3333333]", "-w", "65535", "--decimals")
assert report.endswith("\ncontroller = [0.3] / [1]\n"), report[:500]
report = run("controller = [0.3] / [1] plant = [1] / [1 -1.3]", "-w", "65534", "--decimals")
gain = report.splitlines()[-1].removeprefix("controller = [").removesuffix("] / [1]")
assert Fraction(Decimal(gain)) * 2**65533 == round(Fraction(3, 10) * 2**65533), report[:500]

# The smallest exponent, which eight places would show as 0.
report = run("controller = [1e-9999] / [1] plant = [1] / [1 -0.3333333]", "-w", "65535", "--decimals")
gain = report.splitlines()[-1].removeprefix("controller = [").removesuffix("] / [1]")
assert Fraction(Decimal(gain)) * 2**65534 == round(Fraction(2**65534, 10**9999)), report[:500]
