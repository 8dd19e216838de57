# Reviews

## 2027-01-08, at 1725d9a
**No bug found.**

### What was tried
- 2,000 loops built from known poles, many of them repeated, on the unit circle or the required
  radius, or as little as 1e-40 from it. Every verdict and bound was right.
- 5,000 cascades full of rounding ties, values at a word's limit, tiny gains and negative leading
  coefficients, with mixed line ends and comments that look like input. The verdicts, bounds and last
  lines matched a separate model on exact fractions, with and without `--decimals`. Each last line,
  pasted back, had its width's verdict and bound.
- About 5,700 of those files damaged or cut short. Each got a report, or a refusal with its line.
- Odd numbers and options, the same file twice, UTF-16, a link, a pipe, a folder, the program's own
  output, closed streams and a full disk.
- A million digits, a million leading zeros, three million comments, `1e9999` at 65,535 bits, 4,095
  widths, 12 biquads, a pole repeated 40 times and a 64-tap FIR. The FIR took 7 s, and the rest
  under 2 s.

### For the owner to decide
README.md or NOTES.md allows each of these, but they could hurt a user.

1. **Long dead time takes minutes, even for one width,** so the README's advice to try a few widths
   at a time doesn't go far. Half a second at 1 kHz is 500 samples. With that many zeros in

       controller = [1.7 -1.6983] / [1 -1]
       plant = [0.001] / [1 -0.999] * [1] / [1 0 0 ... 0]

   `-w 16` took 6 minutes, and with 100 it took 3 s. Some widths are also far slower than others:
   with 100 zeros, `-w 48` took 3.5 s and `-w 40` took 18 s. Are such loops in scope?
2. **`--decimals` can show a working controller as zero, with no warning.** With `-w 8` and

       controller = [1e-9] / [1] @ 40 * [1] / [1]
       plant = [4e8] / [1 -0.5] * [1 -0.9] / [1 -0.9]

   the first section is `[550] / [549755813888]`, which moves a pole from 0.5 to 0.1. In decimals
   it's `[0] / [1]`, so a simulator would run the loop open. The slowest pole is 0.9 either way, so
   the line isn't made exact. Should a numerator that eight places wipe out be exact too?
3. **`--decimals` gives more than the ticket's eight places on ordinary loops too.** This is the open
   question in NOTES.md. examples/motion.loop does so at 19, 20, 22, 30 and 32 bits, of the widths
   from 16 to 64.
4. **A list with decimal commas and no spaces is read as other numbers, with no warning.**
   `[0,5,0,25]`, meant as 0.5 and 0.25, is read as 0, 5, 0 and 25. Over `[1,0,0,0]`, with
   `plant = [0.01] / [1 -0.5]`, it passes at 8 bits.

### What's called proved
README.md said it was proved that the decimals are exact just when eight places would change the
verdict or bound. But the claims share the code that judges the eight-place loop, and nothing is
claimed of it: in a scratch copy that ignored every numerator there, `of_trial`'s claims were still
proved. The committed code chose rightly in every run above. README.md now calls that choice tested.
