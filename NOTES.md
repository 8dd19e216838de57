# Notes

## Rules that must always hold
1. A width passes exactly when the loop of its rounded sections and my plant has every pole strictly
   inside the required radius. A loop on the edge of stability never passes, however many digits it
   takes to see that.
2. A pole is never hidden by a zero that cancels it, even one in another section or factor.
3. My decimals are read exactly as I wrote them, or refused. What bare commas join is refused if
   all of it could be one number with thousands separators. Only the controller is rounded.
4. The integers that I'm given are the nearest to my design, and the very ones that were tested. All
   fit their section's width, except each denominator's first, which is a shift.
5. Each width is judged by itself, whichever others I ask for.
6. The recommendation is the narrowest tested width that passes, whatever the fixed widths are. If
   none passes, there's none.
7. A bound on a decay rate never promises faster decay than the loop has.
8. A section's integers depend only on that section and its own width. Reordering the sections, or
   the plant's factors, changes no verdict or bound.
9. If I paste the last line back as my controller, its `exact` row has the recommended width's
   verdict and bound. That holds with `--decimals` too.
10. `--decimals` changes only the last line. The table, the recommendation, the warnings and the exit
    code are the same with it as without.
11. A coefficient on the last line shows as `0` only if its integer is 0, with `--decimals` or
    without.
12. What a refusal says about my input is true. A complaint about the controller or the plant as a
    whole never comes ahead of a slip in how it's written.

## Other rules
- A section is divided by its denominator's leading coefficient, which is then a shift and isn't
  stored. Its other coefficients are two's complement words that share one binary point.
- A section uses the most fraction bits at which every stored coefficient fits, from none up to all
  but the sign bit. A coefficient that's halfway between two words goes to the even one.
- A decay rate is the largest magnitude of a closed-loop pole.
- A bound is the smallest number with six places that's strictly above the decay rate, so a pole at
  exactly 0.9 shows as `< 0.900001`. It has more places only if it needs them to be below 1 or, for
  a width that passes, to be at most the required rate.
- A width can pass, and be recommended, even if the unrounded design doesn't pass.
- A width at which a numerator rounds to zero is judged like any other. If it's recommended, the
  report warns that the controller does nothing, and the exit code is 0. With several sections, each
  such section gets its own warning, in order, counting from 1.
- The fraction column is right-aligned, and widens to its longest entry. The recommendation repeats
  its row's entry.
- `--decimals` rounds to eight places, and a tie goes to the even digit. If that line would break
  rule 11, or rule 9 at the required rate, every number of every section is exact instead. There are
  no trailing zeros, exponents or plus signs, and no `-0`.
- A width, fixed or tried, is from 2 to 65,535 bits, and an exponent from -9999 to 9999. Digits,
  orders, dead time and the counts of sections, factors and widths have no limit, so
  `--widths 2-65535` takes minutes and more than a gigabyte.
- Widths are reported in rising order, once each.
- If an option is given twice, the last one counts.
- A line, and so a comment, ends at an LF, a CR LF or a bare CR.
- Leading zeros in a list are ignored. A zero denominator is refused anywhere. So is a section, or a
  whole plant, whose numerator has the higher degree. A plant that has a zero factor is zero, and so
  is causal whatever its other factors are.
- Also refused are a `*` without a ratio on each side, an `@` without a width in plain digits, a
  section's second `@`, and an `@` in the plant. The message points at that `*` or `@`.
- If a `[` follows a ratio or its width, the message points at it and says that a `*` is missing.
  That, or anything else that's stray there, is reported ahead of a fault in the ratio itself.
- A controller whose sections are all fixed, or a plant that isn't causal, is refused at its first
  ratio, and only once the rest of the file has been read without a fault.
- A number with thousands separators has an optional sign, one to three digits that don't start with
  0, groups of a comma and exactly three digits, and then any fraction and exponent.
- A refusal of ambiguous commas points at the start of what they join, and shows each way to write
  it. For `1,200` there are three: `1200`, `1.200` and `1, 200`.
- A list that mixes commas and bare spaces is refused.
- In `--widths`, every comma separates widths, so `64,128` is two.
