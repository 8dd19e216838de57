# Notes

## Open questions
SPEC.md is a short brief. These are the choices that the owner is likeliest to want changed.

- **Which fixed-point format is meant?** The controller is divided by its denominator's leading
  coefficient, which is then a shift and isn't stored. The other coefficients are two's complement
  words that share one binary point. Hardware that scales the numerator separately, or runs a
  cascade of sections, rounds to a different controller, and the verdicts don't cover it.
- **What is a decay rate?** It's taken to be the largest magnitude of a closed-loop pole: the
  factor by which a disturbance shrinks in each sample, in the long run. Smaller is faster.
- **Does a loop that decays at exactly the required rate meet it?** No. The requirement is strict,
  like the edge of stability.
- **How is the loop wired?** With negative unity feedback.
- **Should a controller that rounds to zero be recommended?** It is, with a warning and exit code 0,
  since it's the narrowest that passes. So a gain of 0.01 on a stable plant gets 2 bits and `[0]`.
  The alternative is to recommend the narrowest passing width whose numerator isn't zero.
- **May a comma have no space after it?** Yes, except where it looks like a decimal comma. So
  `[1,0]` has to be written `[1, 0]`. But `[1,-0,9]` is three numbers and `[1,200.5]` is two,
  whatever was meant. Asking for a space after every comma would close that gap, but would refuse
  `[1,-1.8,0.81]`.

## Rules that must always hold
1. A width passes exactly when every pole of its rounded loop is strictly inside the required
   radius. A loop on the edge of stability never passes, however many digits it takes to see that.
2. An unstable pole is never hidden by a zero that cancels it.
3. My decimals are read exactly as I wrote them, or refused. Only the controller is rounded.
4. The integers that I'm given are the nearest to my design, and the very ones that were tested. All
   fit the width, except the denominator's first, which is a shift.
5. Each width is judged by itself, whichever others I ask for.
6. The recommendation is the narrowest tested width that passes. If none passes, there's none.
7. A bound on a decay rate never promises faster decay than the loop has.

## Other rules
- A width uses the most fraction bits at which every stored coefficient fits, from none up to all
  but the sign bit. A coefficient that's halfway between two words goes to the even one.
- A bound is the smallest number with six places that's strictly above the decay rate, so a pole at
  exactly 0.9 shows as `< 0.900001`. It has more places only if it needs them to be below 1 or, for
  a width that passes, to be at most the required rate.
- A width can pass, and be recommended, even if the unrounded design doesn't pass.
- A width whose numerator rounds to zero is judged like any other. If it's recommended, the report
  warns that the controller does nothing.
- A width is from 2 to 65,535 bits, and an exponent from -9999 to 9999. Digits, orders and the count
  of widths have no limit, so `--widths 2-65535` takes minutes and more than a gigabyte.
- Widths are reported in rising order, once each.
- If an option is given twice, the last one counts.
- A line, and so a comment, ends at an LF, a CR LF or a bare CR.
- Leading zeros in a list are ignored. A zero denominator is refused, and so is a controller or a
  plant whose numerator has the higher degree.
- Two numbers that a comma joins are refused if they could be one with a decimal comma, as in
  `[0,5]` or `[1, -0,9]`. So is a list that mixes commas and bare spaces.
