# Notes

## Rules that must always hold
1. A width passes exactly when the loop of its rounded sections and my plant has every pole strictly
   inside the required radius. A loop on the edge of stability never passes, however many digits it
   takes to see that.
2. A pole is never hidden by a zero that cancels it, even one in another section or factor.
3. My decimals are read exactly as I wrote them, or refused. What bare commas join is refused if
   all of it could be one number, as "Commas" in README.md spells out. Only the controller is
   rounded.
4. The integers that I'm given are the nearest to my design, and the very ones that were tested. All
   fit their section's width, except each denominator's first, which is a shift.
5. Each width is judged by itself, whichever others I ask for.
6. The recommendation is the narrowest tested width that passes, whatever the fixed widths are. If
   none passes, there's none.
7. A bound on a decay rate never promises faster decay than the loop has.
8. A section's integers depend only on that section and its own width. Reordering the sections, or
   the plant's factors, changes no verdict or bound.
9. If I paste the last line back as my controller, its `exact` row has the recommended width's
   verdict and bound. That holds with `--decimals` too.
10. `--decimals` changes only the last line. The table, the recommendation, the warnings and the
    exit code are the same with it as without.
11. A coefficient on the last line shows as `0` only if its integer is 0, with `--decimals` or
    without.
12. What a refusal says about my input is true, and a complaint about the controller or the plant as
    a whole never comes ahead of a slip in how it's written. The fault that's blamed is the first in
    this list, and of two in the same item, the first in the file:
    - Ambiguous commas, at the start of what they join.
    - A slip, or a fault in one ratio: a zero denominator, or a section that isn't causal. Anything
      stray straight after a ratio or its width comes ahead of that ratio's own fault, and a `[`
      there is told that a `*` is missing. A `*` without a ratio on each side, an `@` without a
      width in plain digits, a section's second `@` and an `@` in the plant are slips, and the
      message points at that `*` or `@`.
    - A controller whose sections are all fixed, or a plant that isn't causal, at its first ratio.
    - A missing controller, and then a missing plant.

## Other rules
- A section is divided by its denominator's leading coefficient before it's rounded. Its words are
  two's complement, and share one binary point.
- A decay rate is the largest magnitude of a closed-loop pole. A bound is the smallest number with
  six places that's strictly above it, so a pole at exactly 0.9 shows as `< 0.900001`. It has more
  places only if it needs them to be below 1 or, for a width that passes, to be at most the required
  rate.
- A width can pass, and be recommended, even if the unrounded design doesn't pass.
- A width at which a numerator rounds to zero is judged like any other. If it's recommended, the
  report warns that the controller does nothing, and the exit code is 0. With several sections, each
  such section gets its own warning, in order, counting from 1.
- Widths are reported in rising order, once each.
- The fraction column is right-aligned, and widens to its longest entry. The recommendation repeats
  its row's entry.
- `--decimals` judges its eight places at the required rate. It writes no exponents or plus signs,
  and no `-0`.
- A width, fixed or tried, is from 2 to 65,535 bits, and an exponent from -9999 to 9999. Digits,
  orders, dead time and the counts of sections, factors and widths have no limit, so
  `--widths 2-65535` takes minutes and more than a gigabyte.
- If an option is given twice, the last one counts.
- A line, and so a comment, ends at an LF, a CR LF or a bare CR.
- Leading zeros in a list are ignored. A plant that has a zero factor is zero, and so is causal
  whatever its other factors are.
