import ./helpers { integers }

fn words(numerator: [Int], denominator: [Int], width: Width) -> Text {
  section = Transfer { numerator: integers(numerator), denominator: integers(denominator) }
  rounded = round(section, width) else return "overflows"
  "{rounded.fraction_bits}: {rounded.words.numerator} / {rounded.words.denominator}"
}

test "the largest coefficient sets the binary point" {
  expect words([15, -12], [10, -10], 16) == "14: [24576, -19661] / [16384, -16384]"
  expect words([-15, 12], [-10, 10], 16) == "14: [24576, -19661] / [16384, -16384]"
  expect words([1, 0], [1000, -500], 8) == "7: [0, 0] / [128, -64]"
  expect words([0], [3], 8) == "7: [0] / [128]"
}

test "a word holds -1 but not 1, nor what rounds up to 1" {
  expect words([-1], [1], 8) == "7: [-128] / [128]"
  expect words([1], [1], 8) == "6: [64] / [64]"
  expect words([999], [1000], 8) == "6: [64] / [64]"
  expect words([-1003], [1000], 8) == "7: [-128] / [128]"
}

test "a tie goes to the even word" {
  expect words([1, 3, -1, -3], [16, 5, -5, 7], 4) == "3: [0, 2, 0, -2] / [8, 2, -2, 4]"
}

test "a coefficient whose whole part doesn't fit overflows" {
  expect words([127], [1], 8) == "0: [127] / [1]"
  expect words([255], [2], 8) == "overflows"
  expect words([0, 1], [1, -129], 8) == "overflows"
}

test "a word may be wider than the machine's" {
  expect words([1], [3], 72) == "71: [787061080478274202283] / [2361183241434822606848]"
}

// Looks at the whole numbers on either side of the quotient.
fn nearest(above: Int, below: Int) -> Int {
  quotient = above / below
  candidates = [quotient - 1, quotient, quotient + 1]
  candidates.min_by(n => ((n * below - above).abs(), n.floor_mod(2))) else panic("there are three")
}

type Lead = i16 where it != 0
type Narrow = Int where 2 <= it <= 24

test "it matches trying every binary point" (b0: i16, b1: i8, a0: Lead, a1: i16, width: Narrow) {
  var expected = "overflows"
  for bits in 0..width {
    stored = [Int(b0), Int(b1), Int(a1)].map(term => nearest(term * (1 << bits), a0))
    if stored.all(word => -(1 << (width - 1)) <= word < (1 << (width - 1))) {
      expected = "{bits}: [{stored[0]}, {stored[1]}] / [{1 << bits}, {stored[2]}]"
    }
  }

  expect words([Int(b0), Int(b1)], [Int(a0), Int(a1)], width) == expected
}
