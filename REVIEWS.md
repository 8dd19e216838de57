# Reviews

## 2027-01-08, at 1725d9a
**No bug found.**

### What was tried
- 2,000 loops built from known poles, many of them repeated, on the unit circle or the required
  radius, or as little as 1e-40 from it. Every verdict and bound was right.
- 5,000 cascades full of rounding ties, values at a word's limit, tiny gains and negative leading
  coefficients, with mixed line ends and comments that look like input. The verdicts, bounds and last
  lines matched a separate model on exact fractions, with and without `--decimals`. Each last line,
  pasted back, had its width's verdict and bound.
- About 5,700 of those files damaged or cut short. Each got a report, or a refusal with its line.
- Odd numbers and options, the same file twice, UTF-16, a link, a pipe, a folder, the program's own
  output, closed streams and a full disk.
- A million digits, a million leading zeros, three million comments, `1e9999` at 65,535 bits, 4,095
  widths, 12 biquads, a pole repeated 40 times and a 64-tap FIR. The FIR took 7 s, and the rest
  under 2 s.

### For the owner to decide
README.md or NOTES.md allows each of these, but they could hurt a user.

1. **Long dead time takes minutes, even for one width,** so the README's advice to try a few widths
   at a time doesn't go far. Half a second at 1 kHz is 500 samples. With that many zeros in

       controller = [1.7 -1.6983] / [1 -1]
       plant = [0.001] / [1 -0.999] * [1] / [1 0 0 ... 0]

   `-w 16` took 6 minutes, and with 100 it took 3 s. Some widths are also far slower than others:
   with 100 zeros, `-w 48` took 3.5 s and `-w 40` took 18 s. Are such loops in scope?
2. **`--decimals` can show a working controller as zero, with no warning.** With `-w 8` and

       controller = [1e-9] / [1] @ 40 * [1] / [1]
       plant = [4e8] / [1 -0.5] * [1 -0.9] / [1 -0.9]

   the first section is `[550] / [549755813888]`, which moves a pole from 0.5 to 0.1. In decimals
   it's `[0] / [1]`, so a simulator would run the loop open. The slowest pole is 0.9 either way, so
   the line isn't made exact. Should a numerator that eight places wipe out be exact too?
3. **`--decimals` gives more than the ticket's eight places on ordinary loops too.** This is the open
   question in NOTES.md. examples/motion.loop does so at 19, 20, 22, 30 and 32 bits, of the widths
   from 16 to 64.
4. **A list with decimal commas and no spaces is read as other numbers, with no warning.**
   `[0,5,0,25]`, meant as 0.5 and 0.25, is read as 0, 5, 0 and 25. Over `[1,0,0,0]`, with
   `plant = [0.01] / [1 -0.5]`, it passes at 8 bits.

### What's called proved
README.md said it was proved that the decimals are exact just when eight places would change the
verdict or bound. But the claims share the code that judges the eight-place loop, and nothing is
claimed of it: in a scratch copy that ignored every numerator there, `of_trial`'s claims were still
proved. The committed code chose rightly in every run above. README.md now calls that choice tested.

## 2027-01-08, at c0a671f
**No bug found.** This review looked where the one above didn't.

### What was tried
- 3,000 loops at eight widths each: deadbeat designs, loops that only rounding makes ill-posed,
  fast-sampled servos with 17-digit coefficients, and very slow poles. `--decay` went from near 0 to
  within 1e-20 of 1. Every verdict, bound and `Passing widths` line matched a separate model on exact
  fractions, including 5,200 bounds with over six places. Each last line pasted back rightly.
- The same runs against the build before `--decimals` (b8d5bfc). The output was identical, and
  examples/motion.loop at 127 widths is no slower.
- Numbers as other tools write them (`1d-3`, `0.5f`, `1/2`, a Unicode minus, `...`), exponents and
  widths that would wrap at 64 bits, and comments that end in half a character.
- Non-blocking pipes, input a byte at a time, a terminal, and a file name that isn't UTF-8.
- Plants with up to 30 lightly damped modes (21 s at most), a 16-digit `--decay` (under three times
  slower), and FIRs of 64 and 96 taps.

### For the owner to decide
README.md or NOTES.md allows the first three, but they could hurt a user.

1. **A thousands separator can make an unstable loop pass, with no warning.** With `-w 8` and

       controller = [2] / [1]
       plant = [1,200.5] / [1000 -900]

   it passes with `< 0.498004`, since the numerator is read as z + 200.5. With `[1200.5]` it isn't
   stable. `[1,002.5]` and `[1,000,000]` are split too, though nobody writes a coefficient as `002.5`
   or `000`. Should numbers that could be one with thousands separators be refused, as `0,5` is?
2. **An integrator pasted from floating point can pass where the real loop is on the edge.** This
   plant's denominator is (z - 1)(z - exp(-0.01)) as Python prints it, and the controller's zero
   cancels the integrator:

       controller = [1 -1] / [1 -0.5]
       plant = [0.001 0.001] / [1 -1.990049833749168 0.9900498337491681]

   Every width passes, and 2 bits are recommended with no warning. The only hint is the bound,
   `< 0.999999999999993` in the `exact` row. With exp(-0.02), the last digit falls the other way and
   none passes. Both are right for the digits given. Should README.md advise writing an integrator
   as its own factor, `[1] / [1 -1]`, or should a bound that near 1 get a warning?
3. **A pole above 0.999999 makes a long loop 5 to 20 times slower,** which the README's speed table
   doesn't say. At the default widths, with a 96-tap low-pass FIR after a gain of 0.5,
   `plant = [1e-4] / [1 -1]` took 33 s and `plant = [5e-7] / [1 -1]` took 3 minutes. A loop like the
   one in 2 with 100 samples of dead time took 149 s, and one with no such pole took 7 s.
4. **A forgotten `*` is refused, but can get a misleading message.** Without the `*` on its second
   line, the controller in README.md's cascade gets "every section's width is fixed", pointing at
   its first section. A plant whose first factor is `[1 -0.5] / [1]` gets "it isn't causal".
