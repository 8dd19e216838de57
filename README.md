# loopbits

Decides exactly whether a digital control loop stays stable once its controller's coefficients are
rounded. It rounds the controller at each word width, applies a fraction-free Schur-Cohn test to the
closed loop, and recommends the narrowest width that decays fast enough. It uses no floating point
and finds no roots.

## Running it
Build it with `stet build -o loopbits`. Describe the loop in a file, such as examples/servo.loop:

    controller = [2.4106 -4.7433 2.3331] / [1 -1.8187 0.8187]
    plant = [0.000198 0.000196] / [1 -1.9693 0.9695]

Each list has the coefficients of z, **highest power first**, so `[0.1] / [1 -0.9]` is
0.1 / (z - 0.9). If yours are in powers of 1/z, pad the shorter list with zeros at its end. Separate
numbers such as `-0.25` or `1.5e-3` by spaces or by commas. `#` starts a comment. The feedback is
negative, with a gain of 1.

    $ ./loopbits examples/servo.loop --widths 12-18,24 --decay 0.997
    Required decay rate: below 0.997 per sample

    width  fraction  verdict     decay rate
    exact         -  passes      < 0.996625
       12         8  not stable
       13         9  not stable
       14        10  not stable
       15        11  passes      < 0.995059
       16        12  too slow    < 0.998285
       17        13  passes      < 0.995047
       18        14  passes      < 0.996225
       24        20  passes      < 0.996631

    Passing widths: 15,17-18,24
    Recommended: 15 bits, with 11 fraction bits
    controller = [4937 -9714 4778] / [2048 -3725 1677]

Here 15 bits pass and 16 don't. With no file, it reads standard input.

- `--widths` lists the word widths to try, counting the sign bit. The default is `2-32`.
- `--decay` is the radius that every pole must be strictly inside. At 0.997, a disturbance shrinks
  by more than 0.3% per sample in the long run. The default is 1, which asks only for stability.

| Verdict | Meaning |
|-|-|
| passes | Every pole is strictly inside the required radius. |
| too slow | The loop is stable, but a pole is on or outside that radius. |
| not stable | A pole is on or outside the unit circle, even if a zero cancels it. |
| ill-posed | The instant gain around the loop is -1, so its equations have no solution. |
| overflows | A coefficient doesn't fit the word, even with no fraction bits. |

The `exact` row is the controller before rounding. The last line has the integers to load. For
`[b0 b1 b2] / [a0 a1 a2]`, the controller turns the error e into

    u[k] = (b0 e[k] + b1 e[k-1] + b2 e[k-2] - a1 u[k-1] - a2 u[k-2]) / a0

where a0 is 2 to the number of fraction bits: a shift, which needn't fit the word. The verdict is
about the coefficients only. Rounding or saturating the signals can still cause limit cycles.

The exit code is 0 if a width passes, 1 if none does, 2 for bad input, and 3 if output was lost.

## Speed
The default 31 widths, on four cores, for stable loops whose coefficients have 16 digits:

| Order of the closed loop | 8 | 16 | 32 | 64 | 100 |
|-|-|-|-|-|-|
| Time | 5 ms | 16 ms | 0.23 s | 6 s | 26 s |

## What's proved, and what's tested
Proved, for every run that finishes:
- Where a controller is rounded, each stored integer fits the word, and is within half a unit of the
  designed coefficient at that scale.
- Each width's verdict comes from its own integers and the unrounded plant, whichever other widths
  are tried.
- A well-posed loop passes exactly when the Schur-Cohn routine accepts it both at radius 1 and at
  the required radius. That routine also accepts it at the bound that's given.
- The recommendation is the narrowest width that passed, and there's none only if none passed.

Only tested:
- That the Schur-Cohn routine is right, at any radius, and so that a loop on the edge never passes.
  It's compared with polynomials built from known roots, with the textbook recurrence, and with
  Routh's criterion on exact fractions (test/reference.py).
- That a bound is the tightest for its number of places, is below 1, and meets the requirement if
  the width passes.
- That rounding uses as many fraction bits as fit, and that "overflows" means that none do.
- Reading the file and the options, forming the closed loop's polynomial, and printing the report.

Checked at run time: each exact division computes 64 spare bits, and stops the program unless
they're zero.
