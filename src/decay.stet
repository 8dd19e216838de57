// How fast a loop's disturbances die away. Its decay rate is the magnitude of its largest pole.
import big { Integer, power }
import ./number { Number, power_of_ten }
import ./polynomial { has_roots_within, values }
import ./schur_cohn
import ./textbook

part proofs/decay

// The decay rate that a loop has to beat.
pub data Required { radius: Number } where is_fraction(radius)

fn is_fraction(radius: Number) -> Bool {
  radius.digits.sign() > 0 and radius.digits.compare(power_of_ten(radius.places)) <= 0
}

pub const stability = Required { radius: Number { digits: Integer.from_int(1), places: 0 } }

pub Required is Shown, FromText {
  misfit = "must be a number above 0 and at most 1, with any exponent from -9999 to 9999"

  fn text(self) -> Text { "{@radius}" }

  fn read(text: Str) -> Required? {
    radius = number.parse(text) catch _ { return none }
    if is_fraction(radius) { Required { radius } } else { none }
  }
}

// A stable loop's decay rate is strictly below its bound.
pub type Verdict = passes(bound: Number) | too_slow(bound: Number) | not_stable | ill_posed

pub fn judge(characteristic: [Integer], required: Required) -> Verdict {
  require characteristic.size > 0
  spec p = values(characteristic)

  // The verdict is the textbook test's.
  claim match result {
    :ill_posed => p[0] == 0
    :not_stable => p[0] != 0 and not textbook.passes(p)
    :too_slow(_) => textbook.passes(p) and not passes_at(p, required.radius)
    :passes(_) => textbook.passes(p) and passes_at(p, required.radius)
  }

  // No loop is called stable with a pole on the edge or beyond it, or faster than it is.
  claim if result is :passes(_) { decays_faster_than(p, required.radius) }
  claim if result is :passes(rate) | :too_slow(rate) {
    has_roots_within(p, 1, 1) and decays_faster_than(p, rate)
  }

  claim if result is :passes(rate) { is_bound(rate, p, required.radius) }
  claim if result is :too_slow(rate) { is_bound(rate, p, stability.radius) }

  if characteristic[0].is_zero() { return :ill_posed }
  if not schur_cohn.is_stable(characteristic) { return :not_stable }
  proof textbook.is_sound_at_one(p)
  if is_inside(characteristic, required.radius) {
    :passes(bound(characteristic, required.radius))
  } else {
    :too_slow(bound(characteristic, stability.radius))
  }
}

spec fn passes_at(p: [Int], radius: Number) -> Bool {
  textbook.passes_within(p, radius.digits.value(), power(10, radius.places))
}

pub spec fn decays_faster_than(p: [Int], rate: Number) -> Bool {
  rate.digits.value() > 0 and has_roots_within(p, rate.digits.value(), power(10, rate.places))
}

// Whether the rate is below 1 and within the limit, and is the tightest that has its places.
spec fn is_bound(rate: Number, p: [Int], limit: Number) -> Bool {
  (digits, one) = (rate.digits.value(), power(10, rate.places))
  digits < one
    and digits * power(10, limit.places) <= limit.digits.value() * one
    and textbook.passes_within(p, digits, one)
    and not textbook.passes_within(p, digits - 1, one)
    and (rate.places == 6 or (rate.places > 6 and not can_show(p, limit, rate.places - 1)))
}

// Whether the test passes at the highest rate with this many places that a bound may be.
spec fn can_show(p: [Int], limit: Number, places: Int) -> Bool {
  textbook.passes_within(p, highest_digits(limit, places), power(10, places))
}

spec fn highest_digits(limit: Number, places: Int) -> Int {
  one = power(10, places)
  min((limit.digits.value() * one).floor_div(power(10, limit.places)), one - 1)
}

// Returns true if every root is strictly inside the circle of this radius.
pub fn is_inside(polynomial: [Integer], radius: Number) -> Bool {
  spec p = values(polynomial)
  claim result == passes_at(p, radius)
  claim if result { decays_faster_than(p, radius) }

  proof if passes_at(p, radius) {
    textbook.is_sound(p, radius.digits.value(), power(10, radius.places))
  }

  radius.digits.sign() > 0 and schur_cohn.is_stable(stretch(polynomial, radius))
}

// Returns a multiple of p(radius z), which moves that circle onto the unit circle.
fn stretch(polynomial: [Integer], radius: Number) -> List<Integer> {
  spec p = values(polynomial)
  spec above = radius.digits.value()
  spec below = power(10, radius.places)
  claim values(result) == textbook.stretched(p, above, below)

  scale = power_of_ten(radius.places)
  var terms = copy polynomial, rising = Integer.from_int(1), falling = Integer.from_int(1)
  for i in 1..terms.size {
    invariant rising.value() == power(below, i - 1) and falling.value() == power(above, i - 1)
    invariant terms.size == p.size and every k in 0..p.size {
      terms[k].value() == p[k] * power_so_far(below, k, i) * power_so_far(above, p.size - 1 - k, i)
    }

    rising = rising.mul(scale)
    falling = falling.mul(radius.digits)
    terms[i] = terms[i].mul(rising)
    terms[terms.size - 1 - i] = terms[terms.size - 1 - i].mul(falling)
  }

  terms
}

spec fn power_so_far(base: Int, exponent: Int, done: Int) -> Int {
  if exponent < done { power(base, exponent) } else { 1 }
}

const min_bound_places = 6

// Returns the smallest radius with six places that has every root inside it. It takes more places
// where six couldn't show a rate that's below 1 and within `limit`. The roots must be inside
// `limit`, or the search wouldn't end.
fn bound(polynomial: [Integer], limit: Number) -> Number {
  claim is_bound(result, values(polynomial), limit)
  claim decays_faster_than(values(polynomial), result)

  // Two exact tests confirm a good guess, where the search would take twenty.
  guess = Number { digits: estimate(polynomial, limit), places: min_bound_places }
  below = Number { digits: guess.digits.sub_int(1), places: min_bound_places }
  if is_inside(polynomial, guess) and not is_inside(polynomial, below) { return guess }

  found = search(polynomial, limit)
  proof textbook.is_sound(values(polynomial), found.digits.value(), power(10, found.places))
  found
}

// Guesses the digits of the bound. The guess is never above `highest_bound`.
fn estimate(polynomial: [Integer], limit: Number) -> Integer {
  claim result.value() <= highest_digits(limit, min_bound_places)

  var low = Integer.from_int(0), high = highest_bound(limit, min_bound_places)
  while halfway(low, high) is some(middle) {
    // Poles often lie exactly on a round radius, where an inexact test would be a toss-up.
    just_inside = Number { digits: middle.mul_int(10_000).sub_int(1), places: min_bound_places + 4 }
    if schur_cohn.seems_stable(stretch(polynomial, just_inside)) {
      high = middle
    } else {
      low = middle
    }
  }

  high
}

// Finds the bound by exact tests alone.
fn search(polynomial: [Integer], limit: Number) -> Number {
  claim is_bound(result, values(polynomial), limit)

  places = places_needed(polynomial, limit)
  spec (p, one) = (values(polynomial), power(10, places))
  var low = Integer.from_int(0), high = highest_bound(limit, places)
  if places > min_bound_places {
    low = highest_bound(limit, places - 1).mul_int(10)
    proof one_place_fewer(p, limit, places)
  }

  while halfway(low, high) is some(middle) {
    invariant low.value() < high.value() <= highest_digits(limit, places)

    // The test passes at one end and fails at the other, so they close in on a tight bound.
    invariant textbook.passes_within(p, high.value(), one)
    invariant not textbook.passes_within(p, low.value(), one)

    if is_inside(polynomial, Number { digits: middle, places }) {
      high = middle
    } else {
      low = middle
    }
  }

  Number { digits: high, places }
}

// Returns the fewest places, from six up, that can show a bound. A wide word can put a pole
// thousands of places from the edge, so this doubles them and then halves the gap.
fn places_needed(polynomial: [Integer], limit: Number) -> Size {
  spec p = values(polynomial)
  claim result >= min_bound_places and can_show(p, limit, result)
  claim result == min_bound_places or not can_show(p, limit, result - 1)

  var too_few: Size = min_bound_places - 1, enough: Size = min_bound_places
  while not has_bound(polynomial, limit, enough) {
    invariant min_bound_places - 1 <= too_few < enough

    (too_few, enough) = (enough, 2 * enough)
  }

  while enough - too_few > 1 {
    invariant min_bound_places - 1 <= too_few < enough and can_show(p, limit, enough)
    invariant too_few < min_bound_places or not can_show(p, limit, too_few)

    middle = (too_few + enough) / 2
    if has_bound(polynomial, limit, middle) { enough = middle } else { too_few = middle }
  }

  enough
}

fn has_bound(polynomial: [Integer], limit: Number, places: Size) -> Bool {
  claim result == can_show(values(polynomial), limit, places)

  is_inside(polynomial, Number { digits: highest_bound(limit, places), places })
}

// Returns none if no whole number lies between the two.
fn halfway(low: Integer, high: Integer) -> Integer? {
  claim match result {
    some(middle) => low.value() < middle.value() < high.value()
    none => high.value() <= low.value() + 1
  }

  if high.sub(low).compare(Integer.from_int(1)) > 0 { low.add(high).shr(1) } else { none }
}

// Returns the digits of the largest number with this many places that's below 1 and within `limit`.
fn highest_bound(limit: Number, places: Size) -> Integer {
  claim result.value() == highest_digits(limit, places)

  one = power_of_ten(places)
  digits = limit.digits.mul(one).div_rounded(power_of_ten(limit.places), :floor)
    else panic("a power of ten isn't 0")
  proof rounds_down(digits.value(), limit.digits.value() * one.value(), power(10, limit.places))
  if digits.compare(one) >= 0 { one.sub_int(1) } else { digits }
}
