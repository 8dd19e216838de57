# loopbits

Decides exactly whether a digital control loop stays stable once its controller's coefficients are
rounded. It rounds the controller at each word width, applies a fraction-free Schur-Cohn test to the
closed loop, and recommends the narrowest width that decays fast enough. It uses no floating point
and finds no roots.

## Running it
Build it with `stet build -o loopbits`. Describe the loop in a file, such as examples/servo.loop:

    controller = [2.4106 -4.7433 2.3331] / [1 -1.8187 0.8187]
    plant = [0.000198 0.000196] / [1 -1.9693 0.9695]

Each list has the coefficients of z, **highest power first**, so `[0.1] / [1 -0.9]` is
0.1 / (z - 0.9). If yours are in powers of 1/z, pad the shorter list with zeros at its end. Separate
numbers such as `-0.25` or `1.5e-3` by spaces or by commas. `#` starts a comment. The feedback is
negative, with a gain of 1.

    $ ./loopbits examples/servo.loop --widths 12-18,24 --decay 0.997
    Required decay rate: below 0.997 per sample

    width  fraction  verdict     decay rate
    exact         -  passes      < 0.996625
       12         8  not stable
       13         9  not stable
       14        10  not stable
       15        11  passes      < 0.995059
       16        12  too slow    < 0.998285
       17        13  passes      < 0.995047
       18        14  passes      < 0.996225
       24        20  passes      < 0.996631

    Passing widths: 15,17-18,24
    Recommended: 15 bits, with 11 fraction bits
    controller = [4937 -9714 4778] / [2048 -3725 1677]

Here 15 bits pass and 16 don't. With no file, it reads standard input.

- `--widths` lists the word widths to try, counting the sign bit. The default is `2-32`.
- `--decay` is the radius that every pole must be strictly inside. At 0.997, a disturbance shrinks
  by more than 0.3% per sample in the long run. The default is 1, which asks only for stability.
- `--decimals` gives the last line in decimals, as described below.

| Verdict | Meaning |
|-|-|
| passes | Every pole is strictly inside the required radius. |
| too slow | The loop is stable, but a pole is on or outside that radius. |
| not stable | A pole is on or outside the unit circle, even if a zero cancels it. |
| ill-posed | The instant gain around the loop is -1, so its equations have no solution. |
| overflows | A coefficient of some section doesn't fit its word, even with no fraction bits. |

The `exact` row is the controller before rounding. The last line has the integers to load. For
`[b0 b1 b2] / [a0 a1 a2]`, the controller, or one section of it, turns its input e into

    u[k] = (b0 e[k] + b1 e[k-1] + b2 e[k-2] - a1 u[k-1] - a2 u[k-2]) / a0

where a0 is 2 to the number of fraction bits: a shift, which needn't fit the word. The verdict is
about the coefficients only. Rounding or saturating the signals can still cause limit cycles.

The exit code is 0 if a width passes, 1 if none does, 2 for bad input, and 3 if output was lost,
be it the report or the help.

## Cascades
The controller and the plant may each be several ratios joined by `*`, on as many lines as you like.
Each of the controller's ratios is a section, which is rounded by itself, with its own binary point.
`@ 24` after a section fixes its width, from 2 to 65535. The others take the width that's being
tried, so at least one must be left unfixed. This is examples/cascade.loop:

    controller = [2.5 -2.4] / [1 -1] @ 24
      * [0.3 0.3] / [1 -0.4]
    plant = [1 -0.5] / [1] * [0.1] / [1 -1.8 0.81]

Here two bits are too few for the second section:

    $ ./loopbits examples/cascade.loop --widths 2-4,8 --decay 0.97
    Required decay rate: below 0.97 per sample

    width  fraction  verdict     decay rate
    exact         -  passes      < 0.961203
        2      21/1  too slow    < 0.983949
        3      21/2  passes      < 0.961186
        4      21/3  passes      < 0.961510
        8      21/7  passes      < 0.961219

    Passing widths: 3-4,8
    Recommended: 3 bits, with 21/2 fraction bits
    controller = [5242880 -5033165] / [2097152 -2097152] @ 24 * [1 1] / [4 -2]

The fraction column has each section's fraction bits in order, with `-` for one that overflows. The
`exact` row rounds no section, fixed or not. The last line can be pasted back as the controller.

Sections are never merged or reordered, and no gain moves between them. Each must be causal by
itself. The plant is multiplied out exactly, and only its whole product must be causal. Nothing
cancels anywhere. In examples/motion.loop, three sections need 16 bits where one ratio needs 29.

## Decimals
With `--decimals`, each integer on the last line is divided by its own section's a0, so every
denominator starts with 1. Nothing else in the report changes, and nor does the exit code.

    $ ./loopbits --decimals examples/servo.loop --widths 14,15,16 --decay 0.997
    Required decay rate: below 0.997 per sample

    width  fraction  verdict     decay rate
    exact         -  passes      < 0.996625
       14        10  not stable
       15        11  passes      < 0.995059
       16        12  too slow    < 0.998285

    Passing widths: 15
    Recommended: 15 bits, with 11 fraction bits
    controller = [2.41064453 -4.74316406 2.33300781] / [1 -1.81884766 0.81884766]

Each number is rounded to eight places, with a tie going to the even digit, and trailing zeros are
dropped. **Where eight places would change the loop's verdict or bound, or show a nonzero integer as
`0`, the whole line is exact instead,** with as many places as that takes. So a coefficient, in a
numerator or a denominator, is `0` only if its integer is. This line too can be pasted back, and has
the verdict and bound that its width had.

## Commas
In a list, put commas between all of the numbers or between none. A list that mixes the two is
refused.

Numbers that commas join with no space are refused if all together they could be one number, with a
decimal comma as in `0,5`, or with thousands separators as in `1,200.5` or `1,000,000`. A number
with thousands separators has an optional sign, one to three digits that don't start with 0, groups
of a comma and exactly three digits, and then any fraction and exponent. The message shows each way
to write what you might have meant, so for `1,200` it offers `1200`, `1.200` and `1, 200`.

**Any other comma separates numbers,** so `[1, 200.5]` is two, `[1,200.5,3]` is three and
`[0,5,0,25]` is four. So does every comma in `--widths`, where `64,128` is two widths.

## Speed
The default 31 widths, on four cores, for stable loops whose coefficients have 16 digits:

| Order of the closed loop | 8 | 16 | 32 | 64 | 100 |
|-|-|-|-|-|-|
| Time | 5 ms | 16 ms | 0.23 s | 6 s | 26 s |

Each sample of dead time adds one to the order. A PI loop with 100 such samples takes 7 s, and one
with 200 takes 48 s. For loops like these, try a few widths at a time.

## What's proved, and what's tested
The proofs start from the loop and the options as they were read, and cover every run that finishes.
They rely on the claims of Stet's own libraries.

Proved:
- **No loop is called stable or fast enough unless it is.** If it passes, every pole is strictly
  inside the required radius. If it has a bound, every pole is strictly inside both that and the
  unit circle. So a loop on the edge never passes, even if a zero cancels the pole.
- **Each verdict is the one that the textbook Schur-Cohn test gives.** The faster arithmetic loses
  nothing: none of its divisions leaves a remainder.
- **The loop that's tested is yours.** Each width is judged by its own integers and the unrounded
  plant, whichever other widths are tried. The `exact` row uses the unrounded sections. The poles
  are the roots of Dc Dp + Nc Np: the product of the denominators plus that of the numerators.
- **Your decimals keep their exact values, and multiplying out cancels nothing.** Those steps refuse
  a section or a plant only if it has a zero denominator or isn't causal.
- **Each section is rounded as it would be alone,** at its fixed width or else the one being tried.
  A width overflows exactly when one of its sections does.
- **Rounding is the best that fits.** Each stored integer fits the word and is the nearest to the
  design, or the even one in a tie. A section gets the most fraction bits that fit, up to all but
  the sign bit, and overflows only if no binary point fits.
- **A bound is below 1, and at most the required rate if the width passes.** The textbook test fails
  at one unit less in its last place. It has over six places only if, by that test, one place fewer
  wouldn't do.
- **The recommendation is the narrowest width that passed.** If none passed, there's no
  recommendation and the exit code is 1. Otherwise it's 0.
- **The report shows what was found.** Each row has its own width's fraction bits, verdict and
  bound, digit for digit. Each zero numerator of the recommended width gets its warning. The last
  line has the very integers that were tested, section by section, with their fixed widths.
- **`--decimals` changes only the last line, and not the exit code.** The line keeps its shape, with
  each integer divided by its own section's a0 and no trailing zeros after a point. Either every
  number is exact, or every number is the nearest with eight places, with a tie going to the even
  digit. Choosing between those two is only tested where it turns on the verdict or bound.
- **A coefficient on the last line is 0 just if its integer is 0,** with `--decimals` or without.
- **The exit code is 3 just if writing the report or the help failed.**

The first proof leaves one step to the reader. It shows that Dc Dp + Nc Np stays a margin away from
zero at every complex point with rational parts on or outside the circle. A polynomial is
continuous, so it has no irrational root there either.

Only tested:
- That no good width is turned down, and that no smaller bound would be true. Both need the textbook
  test to refuse a loop only if it has a pole on or outside the circle. The program is compared with
  loops built from known poles, and with Routh's criterion on exact fractions (test/reference.py).
- That where no coefficient would be lost, `--decimals` keeps to eight places unless they'd change
  the verdict or bound. It decides by testing the eight-place loop, but building that loop isn't
  proved.
- That the last line, pasted back, gives the recommended width's verdict and bound, in integers or
  in decimals.
- That reordering the sections or the plant's factors changes no verdict or bound.
- Reading the file and the options: finding each number's sign, digits and exponent, putting it in
  the right list, and following each `*` and `@`.
- The `Passing widths` line. The right widths are proved to be picked for it, but writing them out,
  as in `15,17-18`, is only tested. So is the order of the rows.
- Exit code 2, and that each refusal blames the right thing.
- That every run finishes without a panic, and that the divisions keep the integers short.

Checked at run time: each exact division computes 64 spare bits, and stops the program unless
they're zero. They're proved to be zero, so this is only a second defense.

The claims are at the top of the functions that they're about. These files hold only proofs:

| File in src/ | What it has |
|-|-|
| polynomial.stet | What a polynomial's value is, and what it means for its roots to be inside a circle |
| textbook.stet | The plain Schur-Cohn test, and the theorem that what passes has its roots inside |
| exactness.stet | Why the divisions leave no remainder |
| determinant.stet, divisibility.stet | Sylvester's identity, and facts about multiples |
| proofs/ | The lemmas of the module that has the same name |
