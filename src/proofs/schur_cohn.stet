// Why the tuned rows follow the textbook's.
part of schur_cohn

spec fn count_twos(n: Int) -> Int {
  decreases n
  claim result >= 0

  if n <= 0 or n % 2 == 1 { 0 } else { 1 + count_twos(n / 2) }
}

spec fn odd_factor(n: Int) -> Int { n / power(2, count_twos(n)) }

proof fn splits_into_odd_and_twos(n: Int) {
  require n > 0
  decreases n
  claim n == odd_factor(n) * power(2, count_twos(n)) and odd_factor(n) % 2 == 1

  if n % 2 == 0 { splits_into_odd_and_twos(n / 2) }
}

proof fn counts_twos(odd: Int, twos: Int) {
  require odd % 2 == 1, twos >= 0
  decreases twos
  claim odd * power(2, twos) > 0 and count_twos(odd * power(2, twos)) == twos

  if twos > 0 { counts_twos(odd, twos - 1) }
}

proof fn first_limb_has_the_twos(limbs: [u64], at: Int, zeros: Int) {
  require 0 <= at < limbs.size, big.limbs_value(limbs[..at]) == 0
  require limbs[at] != 0, zeros == limbs[at].trailing_zeros()
  claim big.limbs_value(limbs) > 0 and count_twos(big.limbs_value(limbs)) == 64 * at + zeros

  limb = limbs[at]
  prove zeros < 64 and (limb >> zeros) % 2 == 1 and limb == (limb >> zeros) << zeros
  big.value_split_at_limb(limbs, at)
  big.limb_place_value(at)
  big.power_of_two_is_shift(zeros)
  big.exponents_add(2, zeros, 63 - zeros)
  big.exponents_add(2, 64 * at, zeros)
  odd = Int(limb >> zeros) + 2 * (power(2, 63 - zeros) * big.limbs_value(limbs[at + 1..]))
  prove limb == Int(limb >> zeros) * power(2, zeros)
  prove big.limbs_value(limbs[at..]) == odd * power(2, zeros)
  counts_twos(odd, 64 * at + zeros)
}

proof fn fewer_twos_divide(n: Int, twos: Int) {
  require twos >= 0, n == 0 or twos <= count_twos(n.abs())
  claim divides(power(2, twos), n)

  if n != 0 {
    more = count_twos(n.abs()) - twos
    splits_into_odd_and_twos(n.abs())
    big.exponents_add(2, twos, more)
  }
}

proof fn shift_is_exact(n: Int, unit: Int, shifted: Int) {
  require divides(unit, n), shifted * unit <= n < (shifted + 1) * unit
  claim n == unit * shifted
}

spec fn divided_step(p: [Int], divisor: Int) -> [Int] {
  opaque

  claim result.size == step(p).size
    and every i in 0..result.size { result[i] == quotient(step(p)[i], divisor) }

  step(p).map(term => quotient(term, divisor))
}

proof fn step_leads_above_zero(p: [Int]) {
  require p.size > 1, p[p.size - 1].abs() < p[0].abs()
  claim step(p)[0] > 0 and passes(p) == passes(step(p))
}

spec fn is_quotient(found: Int, dividend: Int, divisor: Int) -> Bool {
  if divides(divisor, dividend) { found * divisor == dividend } else { true }
}

proof fn first_term_divides(p: [Int], divisor: Int, first: Int) {
  spec product = (p[0] - p[p.size - 1]) * (p[0] + p[p.size - 1])

  require p.size > 1, has_no_remainder(p, divisor), is_quotient(first, product, divisor)

  claim first == divided_step(p, divisor)[0]
}

proof fn pair_divides(p: [Int], divisor: Int, i: Int, sum: Int, difference: Int) {
  spec (degree, mirror, exact) = (p.size - 1, p.size - 1 - i, divided_step(p, divisor))
  spec whole_sum = (p[0] - p[degree]) * (p[i] + p[mirror])
  spec whole_difference = (p[0] + p[degree]) * (p[i] - p[mirror])

  require 0 < i < degree, has_no_remainder(p, divisor)
  require is_quotient(sum, whole_sum, divisor), is_quotient(difference, whole_difference, divisor)

  claim sum == exact[i] + exact[mirror] and difference == exact[i] - exact[mirror]

  divisibility.product_is_multiple(divisor, exact[i] + exact[mirror], whole_sum)
  divisibility.product_is_multiple(divisor, exact[i] - exact[mirror], whole_difference)
}

proof fn shift_reduces(p: [Int], divisor: Int, doubled: [Int], reduced: [Int]) {
  require p.size > 1,
    has_no_remainder(p, divisor),
    is_multiple(doubled, 2, divided_step(p, divisor))
  require any twos: Size { is_multiple(doubled, power(2, twos), reduced) }
  claim is_reduced_step(reduced, p, divisor)
}

// Everything that `is_stable` knows of one row, it knows of the next.
proof fn row_follows(p: [Int], divisor: Int, next_divisor: Int, next: [Int]) {
  require p.size > 1, step(p)[0] > 0, divisor % 2 == 1, next_divisor % 2 == 1
  require can_divide(p, divisor, next_divisor), is_reduced_step(next, p, divisor)
  claim next.size == p.size - 1 and next[0] > 0 and odd_factor(next[0]) % 2 == 1
  claim passes(next) == passes(step(p)) and can_divide(next, next_divisor, odd_factor(next[0]))

  prove every twos: Size {
    if next.size == p.size - 1
        and every i in 0..next.size { next[i] * divisor * power(2, twos) == 2 * step(p)[i] } {
      next[0] > 0
        and passes(next) == passes(step(p))
        and can_divide(next, next_divisor, odd_factor(next[0]))
    }
  } by {
    row_follows_by(p, divisor, next_divisor, next, twos)
  }

  splits_into_odd_and_twos(next[0])
}

proof fn row_follows_by(p: [Int], divisor: Int, next_divisor: Int, next: [Int], twos: Int) {
  require p.size > 1, step(p)[0] > 0, divisor % 2 == 1, next_divisor % 2 == 1, twos >= 0
  require can_divide(p, divisor, next_divisor), next.size == p.size - 1
  require every i in 0..next.size { next[i] * divisor * power(2, twos) == 2 * step(p)[i] }
  claim next[0] > 0
    and passes(next) == passes(step(p))
    and can_divide(next, next_divisor, odd_factor(next[0]))

  exactness.step_has_no_remainder(p, divisor, next_divisor)
  exact = divided_step(p, divisor)
  doubled = exact.map(term => 2 * term)

  textbook.ignores_scale(doubled, power(2, twos), next)

  lead = odd_factor(next[0])
  splits_into_odd_and_twos(next[0])
  exactness.holds_after_a_step(p, divisor, next_divisor, exact, lead)
  exactness.holds_after_a_shift(doubled, 1, exact, next_divisor, lead)
}
