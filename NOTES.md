# Notes

## Open questions
SPEC.md is a short brief. These are the choices that the owner is likeliest to want changed.

- **Which fixed-point format is meant?** The controller is divided by its denominator's leading
  coefficient, which is then a shift and isn't stored. The other coefficients are two's complement
  words that share one binary point. Hardware that scales the numerator separately, or runs a
  cascade of sections, rounds to a different controller, and the verdicts don't cover it.
- **What is a decay rate?** It's taken to be the largest magnitude of a closed-loop pole: the
  factor by which a disturbance shrinks in each sample, in the long run. Smaller is faster.
- **Does a loop that decays at exactly the required rate meet it?** No. The requirement is strict,
  like the edge of stability.
- **How is the loop wired?** With negative unity feedback.

## Rules that must always hold
1. A width passes exactly when every pole of its rounded loop is strictly inside the required
   radius. A loop on the edge of stability never passes, however many digits it takes to see that.
2. An unstable pole is never hidden by a zero that cancels it.
3. My decimals are read exactly as I wrote them, or refused. Only the controller is rounded.
4. The integers that I'm given fit the width, are the nearest to my design, and are the very ones
   that were tested.
5. Each width is judged by itself, whichever others I ask for.
6. The recommendation is the narrowest tested width that passes. If none passes, there's none.
7. A bound on a decay rate never promises faster decay than the loop has.
