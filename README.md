# loopbits

A digital controller that behaves on paper can run away once its coefficients are cut to a few bits.
loopbits tells you how many bits yours needs. You give it the controller and the plant. It rounds
the controller at each word width, decides exactly whether the closed loop is still stable, and
recommends the narrowest width that decays fast enough, with the integers to load. It uses a
fraction-free Schur-Cohn test, so it needs no floating point and finds no roots.

## Finding a width
Describe the loop in a file. This is examples/servo.loop:

    controller = [2.4106 -4.7433 2.3331] / [1 -1.8187 0.8187]
    plant = [0.000198 0.000196] / [1 -1.9693 0.9695]

Each list has the coefficients of z, **highest power first**, so `[0.1] / [1 -0.9]` is
0.1 / (z - 0.9). Build the program, and ask it at which widths the loop decays fast enough:

    $ stet build -o loopbits
    $ ./loopbits examples/servo.loop --widths 12-18,24 --decay 0.997
    Required decay rate: below 0.997 per sample

    width  fraction  verdict     decay rate
    exact         -  passes      < 0.996625
       12         8  not stable
       13         9  not stable
       14        10  not stable
       15        11  passes      < 0.995059
       16        12  too slow    < 0.998285
       17        13  passes      < 0.995047
       18        14  passes      < 0.996225
       24        20  passes      < 0.996631

    Passing widths: 15,17-18,24
    Recommended: 15 bits, with 11 fraction bits
    controller = [4937 -9714 4778] / [2048 -3725 1677]

Here 15 bits pass and 16 don't. Extra bits don't always help, which is why each width is tested by
itself. With no file, the program reads standard input. It has three options:

- `--widths` lists the word widths to try, counting the sign bit. The default is `2-32`.
- `--decay` is the radius that every pole must be strictly inside. At 0.997, a disturbance shrinks
  by more than 0.3% per sample in the long run. The default is 1, which asks only for stability.
- `--decimals` gives the last line in decimals, as described below.

| Verdict | Meaning |
|-|-|
| passes | Every pole is strictly inside the required radius. |
| too slow | The loop is stable, but a pole is on or outside that radius. |
| not stable | A pole is on or outside the unit circle, even if a zero cancels it. |
| ill-posed | The instant gain around the loop is -1, so its equations have no solution. |
| overflows | A coefficient of some section doesn't fit its word, even with no fraction bits. |

The `exact` row is the controller before rounding. A stable loop's row has a bound on its decay
rate. The last line has the integers to load. For `[b0 b1 b2] / [a0 a1 a2]`, the controller turns
its input e into

    u[k] = (b0 e[k] + b1 e[k-1] + b2 e[k-2] - a1 u[k-1] - a2 u[k-2]) / a0

where a0 is 2 to the number of fraction bits: a shift, which needn't fit the word. The verdict is
about the coefficients only. Rounding or saturating the signals can still cause limit cycles.

The exit code is 0 if a width passes, 1 if none does, 2 for bad input, and 3 if output was lost,
be it the report or the help.

## Writing a loop
The file gives `controller` and `plant` once each, in either order, and `#` starts a comment. The
feedback is negative, with a gain of 1. Numbers look like `-0.25` or `1.5e-3`, and are separated by
spaces or by commas. If yours are in powers of 1/z, pad the shorter list with zeros at its end.

No denominator may be zero. The controller and the plant must be causal, which means that the
numerator's degree isn't above the denominator's.

### Cascades
The controller and the plant may each be several ratios joined by `*`, on as many lines as you like.
Each of the controller's ratios is a section, which is rounded by itself, with its own binary point.
`@ 24` after a section fixes its width, from 2 to 65535. The others take the width that's being
tried, so at least one must be left unfixed. This is examples/cascade.loop:

    controller = [2.5 -2.4] / [1 -1] @ 24
      * [0.3 0.3] / [1 -0.4]
    plant = [1 -0.5] / [1] * [0.1] / [1 -1.8 0.81]

Here two bits are too few for the second section:

    $ ./loopbits examples/cascade.loop --widths 2-4,8 --decay 0.97
    Required decay rate: below 0.97 per sample

    width  fraction  verdict     decay rate
    exact         -  passes      < 0.961203
        2      21/1  too slow    < 0.983949
        3      21/2  passes      < 0.961186
        4      21/3  passes      < 0.961510
        8      21/7  passes      < 0.961219

    Passing widths: 3-4,8
    Recommended: 3 bits, with 21/2 fraction bits
    controller = [5242880 -5033165] / [2097152 -2097152] @ 24 * [1 1] / [4 -2]

The fraction column has each section's fraction bits in order, with `-` for one that overflows. The
`exact` row rounds no section, fixed or not. The last line can be pasted back as the controller.

Sections are never merged or reordered, and no gain moves between them. Each must be causal by
itself. The plant is multiplied out exactly, and only its whole product must be causal. Nothing
cancels anywhere. In examples/motion.loop, three sections need 16 bits where one ratio needs 29.

### Commas
In a list, put commas between all of the numbers or between none. A list that mixes the two is
refused.

Numbers that commas join with no space are refused if all together they could be one number, with a
decimal comma as in `0,5`, or with thousands separators as in `1,200.5` or `1,000,000`. A number
with thousands separators has an optional sign, one to three digits that don't start with 0, groups
of a comma and exactly three digits, and then any fraction and exponent. The message shows each way
to write what you might have meant, so for `1,200` it offers `1200`, `1.200` and `1, 200`.

**Any other comma separates numbers,** so `[1, 200.5]` is two, `[1,200.5,3]` is three and
`[0,5,0,25]` is four. So does every comma in `--widths`, where `64,128` is two widths.

## Decimals
With `--decimals`, each integer on the last line is divided by its own section's a0, so every
denominator starts with 1. Nothing else in the report changes, and nor does the exit code.

    $ ./loopbits --decimals examples/servo.loop --widths 14,15,16 --decay 0.997
    Required decay rate: below 0.997 per sample

    width  fraction  verdict     decay rate
    exact         -  passes      < 0.996625
       14        10  not stable
       15        11  passes      < 0.995059
       16        12  too slow    < 0.998285

    Passing widths: 15
    Recommended: 15 bits, with 11 fraction bits
    controller = [2.41064453 -4.74316406 2.33300781] / [1 -1.81884766 0.81884766]

Each number is rounded to eight places, with a tie going to the even digit, and trailing zeros are
dropped. **Where eight places would change the loop's verdict or bound, or show a nonzero integer as
`0`, the whole line is exact instead,** with as many places as that takes. So a coefficient, in a
numerator or a denominator, is `0` only if its integer is. This line too can be pasted back, and has
the verdict and bound that its width had.

## Limits
**An integrator that's pasted from floating point can sit just inside the circle.** This plant is
meant to have a pole at exactly 1, which the controller's zero cancels:

    controller = [1 -1] / [1 -0.5]
    plant = [0.001 0.001] / [1 -1.990049833749168 0.9900498337491681]

The digits as written put that pole just inside, so 2 bits pass. Write an integrator as its own
factor, `[1] / [1 -1]`, and the verdict is "not stable". Asking for `--decay 0.9999` also catches
it, with "too slow".

**Long loops are slow.** These are the times for the default 31 widths, on four cores, for stable
loops whose coefficients have 16 digits:

| Order of the closed loop | 8 | 16 | 32 | 64 | 100 |
|-|-|-|-|-|-|
| Time | 5 ms | 16 ms | 0.23 s | 6 s | 26 s |

Each sample of dead time adds one to the order. A PI loop with 100 such samples takes 7 s, and one
with 200 takes 48 s. Trying fewer widths helps, but long dead time is slow even at one width, and
some widths take five times as long as others. A pole above 0.999999 makes a long loop several times
slower.

## What's proved, and what's tested
### Proved
The proofs start from the loop and the options as they were read, and cover every run that finishes.
They rely on the claims of Stet's own libraries.

- **No loop is called stable or fast enough unless it is.** If it passes, every pole is strictly
  inside the required radius, so a loop on the edge never passes, even if a zero cancels the pole.
  Each verdict is the one that the textbook Schur-Cohn test gives, and none of the faster
  arithmetic's divisions leaves a remainder.
- **A bound is true.** Every pole is strictly inside it. It's below 1, and at most the required rate
  if the width passes. The textbook test fails at one unit less in its last place, and it has over
  six places only if, by that test, one place fewer wouldn't do.
- **The loop that's tested is yours.** Your decimals keep their exact values, multiplying out
  cancels nothing, and those steps refuse only a zero denominator or what isn't causal. Each width
  is judged by its own integers and the unrounded plant, and the `exact` row by the unrounded
  sections.
- **Rounding is the best that fits.** Each section is rounded as it would be alone, at its fixed
  width or else the one being tried. Each stored integer fits the word and is the nearest to the
  design, or the even one in a tie. A section gets the most fraction bits that fit, up to all but
  the sign bit. A width overflows exactly when no binary point fits one of its sections.
- **The report shows what was found.** Each row has its own width's fraction bits, verdict and
  bound. The recommendation is the narrowest width that passed, with a warning for each zero
  numerator and the very integers that were tested. Once the report is written, the exit code is 0
  if a width passed and 1 if none did. It's 3 exactly when writing the report or the help failed.
- **`--decimals` changes only the last line.** Each integer is divided by its own section's a0, with
  no trailing zeros after a point. Either every number is exact, or every number is the nearest with
  eight places, with a tie going to the even digit. A coefficient is 0 exactly when its integer is.

The first proof leaves one step to the reader. The poles are the roots of Dc Dp + Nc Np, the product
of the denominators plus that of the numerators. The proof shows that this stays a margin away from
zero at every complex point with rational parts on or outside the circle. A polynomial is
continuous, so it has no irrational root there either.

As a second defense, each exact division computes 64 spare bits as it runs, and stops the program
unless they're zero.

### Only tested
- No good width is turned down, and no smaller bound would be true. Both need the textbook test to
  refuse a loop only if it has a pole on or outside the circle. The program is compared with loops
  built from known poles, and with Routh's criterion on exact fractions (test/reference.py).
- The file and the options are read as you wrote them. Bad input ends with exit code 2, and each
  refusal blames the right thing.
- The last line, pasted back, gives the recommended width's verdict and bound, in integers or in
  decimals.
- Where no coefficient would be lost, `--decimals` keeps to eight places unless they'd change the
  verdict or bound. It decides by testing the eight-place loop, and building that loop isn't proved.
- Reordering the sections or the plant's factors changes no verdict or bound.
- The rows are in rising order, and the passing widths are abbreviated rightly, as in `15,17-18`.
- Every run finishes without a panic, and the divisions keep the integers short.

### Where the proofs are
The claims are at the top of the functions that they're about. These files hold only proofs:

| File in src/ | What it has |
|-|-|
| polynomial.stet | What a polynomial's value is, and what it means for its roots to be inside a circle |
| textbook.stet | The plain Schur-Cohn test, and the theorem that what passes has its roots inside |
| exactness.stet | Why the divisions leave no remainder |
| determinant.stet, divisibility.stet | Sylvester's identity, and facts about multiples |
| proofs/ | The lemmas of the module that has the same name |
