# loopbits

Decides exactly whether a digital control loop stays stable once its controller's coefficients are
rounded. It rounds the controller at each word width, applies a fraction-free Schur-Cohn test to the
closed loop, and recommends the narrowest width that decays fast enough. It uses no floating point
and finds no roots.

## Running it
Build it with `stet build -o loopbits`. Describe the loop in a file, such as examples/servo.loop:

    controller = [2.4106 -4.7433 2.3331] / [1 -1.8187 0.8187]
    plant = [0.000198 0.000196] / [1 -1.9693 0.9695]

Each list has the coefficients of z, **highest power first**, so `[0.1] / [1 -0.9]` is
0.1 / (z - 0.9). If yours are in powers of 1/z, pad the shorter list with zeros at its end. Separate
numbers such as `-0.25` or `1.5e-3` by spaces or by commas. `0,5` is refused, as it could be one
number or two. `#` starts a comment. The feedback is negative, with a gain of 1.

    $ ./loopbits examples/servo.loop --widths 12-18,24 --decay 0.997
    Required decay rate: below 0.997 per sample

    width  fraction  verdict     decay rate
    exact         -  passes      < 0.996625
       12         8  not stable
       13         9  not stable
       14        10  not stable
       15        11  passes      < 0.995059
       16        12  too slow    < 0.998285
       17        13  passes      < 0.995047
       18        14  passes      < 0.996225
       24        20  passes      < 0.996631

    Passing widths: 15,17-18,24
    Recommended: 15 bits, with 11 fraction bits
    controller = [4937 -9714 4778] / [2048 -3725 1677]

Here 15 bits pass and 16 don't. With no file, it reads standard input.

- `--widths` lists the word widths to try, counting the sign bit. The default is `2-32`.
- `--decay` is the radius that every pole must be strictly inside. At 0.997, a disturbance shrinks
  by more than 0.3% per sample in the long run. The default is 1, which asks only for stability.
- `--decimals` gives the last line in decimals, as described below.

| Verdict | Meaning |
|-|-|
| passes | Every pole is strictly inside the required radius. |
| too slow | The loop is stable, but a pole is on or outside that radius. |
| not stable | A pole is on or outside the unit circle, even if a zero cancels it. |
| ill-posed | The instant gain around the loop is -1, so its equations have no solution. |
| overflows | A coefficient of some section doesn't fit its word, even with no fraction bits. |

The `exact` row is the controller before rounding. The last line has the integers to load. For
`[b0 b1 b2] / [a0 a1 a2]`, the controller, or one section of it, turns its input e into

    u[k] = (b0 e[k] + b1 e[k-1] + b2 e[k-2] - a1 u[k-1] - a2 u[k-2]) / a0

where a0 is 2 to the number of fraction bits: a shift, which needn't fit the word. The verdict is
about the coefficients only. Rounding or saturating the signals can still cause limit cycles.

The exit code is 0 if a width passes, 1 if none does, 2 for bad input, and 3 if output was lost.

## Cascades
The controller and the plant may each be several ratios joined by `*`, on as many lines as you like.
Each of the controller's ratios is a section, which is rounded by itself, with its own binary point.
`@ 24` after a section fixes its width, from 2 to 65535. The others take the width that's being
tried, so at least one must be left unfixed. This is examples/cascade.loop:

    controller = [2.5 -2.4] / [1 -1] @ 24
      * [0.3 0.3] / [1 -0.4]
    plant = [1 -0.5] / [1] * [0.1] / [1 -1.8 0.81]

Here two bits are too few for the second section:

    $ ./loopbits examples/cascade.loop --widths 2-4,8 --decay 0.97
    Required decay rate: below 0.97 per sample

    width  fraction  verdict     decay rate
    exact         -  passes      < 0.961203
        2      21/1  too slow    < 0.983949
        3      21/2  passes      < 0.961186
        4      21/3  passes      < 0.961510
        8      21/7  passes      < 0.961219

    Passing widths: 3-4,8
    Recommended: 3 bits, with 21/2 fraction bits
    controller = [5242880 -5033165] / [2097152 -2097152] @ 24 * [1 1] / [4 -2]

The fraction column has each section's fraction bits in order, with `-` for one that overflows. The
`exact` row rounds no section, fixed or not. The last line can be pasted back as the controller.

Sections are never merged or reordered, and no gain moves between them. Each must be causal by
itself. The plant is multiplied out exactly, and only its whole product must be causal. Nothing
cancels anywhere. In examples/motion.loop, three sections need 16 bits where one ratio needs 29.

## Decimals
With `--decimals`, each integer on the last line is divided by its own section's a0, so every
denominator starts with 1. Nothing else in the report changes, and nor does the exit code.

    $ ./loopbits --decimals examples/servo.loop --widths 14,15,16 --decay 0.997
    Required decay rate: below 0.997 per sample

    width  fraction  verdict     decay rate
    exact         -  passes      < 0.996625
       14        10  not stable
       15        11  passes      < 0.995059
       16        12  too slow    < 0.998285

    Passing widths: 15
    Recommended: 15 bits, with 11 fraction bits
    controller = [2.41064453 -4.74316406 2.33300781] / [1 -1.81884766 0.81884766]

Each number is rounded to eight places, with a tie going to the even digit, and trailing zeros are
dropped. **Where eight places would change the loop's verdict or bound, the whole line is exact
instead,** with as many places as that takes. For example, they would turn a gain of 2^-29 into 0.
So this line too can be pasted back, and has the verdict and bound that its width had.

## Speed
The default 31 widths, on four cores, for stable loops whose coefficients have 16 digits:

| Order of the closed loop | 8 | 16 | 32 | 64 | 100 |
|-|-|-|-|-|-|
| Time | 5 ms | 16 ms | 0.23 s | 6 s | 26 s |

Each sample of dead time adds one to the order. A PI loop with 100 such samples takes 7 s, and one
with 200 takes 48 s. For loops like these, try a few widths at a time.

## What's proved, and what's tested
Proved, for every run that finishes, and given the claims of Stet's own libraries:
- **No loop is called stable or fast enough unless it is.** If it passes, every pole is strictly
  inside the required radius. If it has a bound, every pole is strictly inside both that and the
  unit circle. So a loop on the edge never passes, even if a zero cancels the pole.
- **Each verdict is the textbook Schur-Cohn test's.** Each tuned step gives the textbook's row times
  a positive factor, and none of its divisions leaves a remainder.
- **The polynomial that's tested is your loop's.** It's Dc Dp + Nc Np, the product of the
  denominators plus that of the numerators, from that width's own integers and the unrounded plant,
  whichever other widths are tried. The `exact` row's is from the unrounded sections. Turning a
  section's decimals into integers keeps its value, and fails only if its denominator is zero or it
  isn't causal. A plant's factor keeps its value too, and fails only for a zero denominator.
- **Multiplying out is exact, and cancels nothing.** At every point, the product of the sections'
  numerators or denominators, or of the plant's, is the product of their values. A plant is then
  refused only if that whole ratio isn't causal.
- **Each section is rounded as it would be alone,** at its fixed width or else the one being tried.
  A width overflows exactly when one of its sections does.
- **Rounding is the best that fits.** Each stored integer fits the word and is the nearest to the
  design, or the even one in a tie. More fraction bits, up to all but the sign, would overflow, and
  a section overflows only if every binary point would.
- **A bound is below 1, and at most the required rate if the width passes.** The textbook test fails
  at one unit less in its last place. It has over six places only if the test fails at the highest
  bound that one place fewer could show.
- **The recommendation is the narrowest width that passed.** There's none, and the exit code is 1,
  only if none passed.
- **The report shows what was found.** Each row has its own width's fraction bits, verdict and
  bound, digit for digit. The widths that are listed as passing are the ones that passed, each zero
  numerator of the recommended width gets its warning, and the last line has the very integers that
  were tested, section by section, with their fixed widths. `--decimals` changes only that line, and
  not the exit code.
- **The decimals are those integers divided by their own a0.** Each list keeps its length, and each
  section its place and its fixed width. Each number is the nearest with eight places, or the even
  one in a tie, and has no trailing zero after its point. But if the loop of those numbers has
  another verdict or bound, and only then, they're all exact. That comparison is made on every run
  that prints decimals.

The first of these is stated as a margin that keeps the polynomial away from zero, at every complex
point with rational parts on or outside the circle. The last step, that a continuous function then
has no irrational root there either, is left to the reader.

Only tested:
- That a loop which the textbook test refuses does have a pole on or outside the circle. So it's
  only tested that no good width is turned down, and that no smaller bound would be true. The
  program is compared with polynomials built from known roots, and with Routh's criterion on exact
  fractions (test/reference.py).
- That reordering the sections or the plant's factors changes no verdict or bound, and that the last
  line, pasted back, gives the recommended width's, in integers or in decimals.
- That every run finishes without a panic, and that the divisions keep the integers short.
- Reading the file and the options, with each `*` and `@`, up to a number's significant digits and
  its power of ten. From there on, its value is proved to be exact.
- Shortening a list of widths to ranges such as `17-18`, the order of the widths, and exit codes 2
  and 3.

Checked at run time: each exact division computes 64 spare bits, and stops the program unless
they're zero. That's proved never to happen, and is kept as a second defense.

The claims are at the top of the functions that they're about. These files hold only proofs:

| File in src/ | What it has |
|-|-|
| polynomial.stet | What a polynomial's value is, and what it means for its roots to be inside a circle |
| textbook.stet | The plain Schur-Cohn test, and the theorem that what passes has its roots inside |
| exactness.stet | Why the divisions leave no remainder |
| determinant.stet, divisibility.stet | Sylvester's identity, and facts about multiples |
| proofs/ | The lemmas of the module that has the same name |
