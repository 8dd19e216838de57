// What the tests of several modules share.
import big { Integer }
import ./design
import ./transfer { Transfer }

pub fn integers(values: [Int]) -> List<Integer> { values.map(n => Integer.from_int(n)) }

// ---- Reading a loop's file ----

pub fn refusal(text: Str) -> Text {
  _ = design.parse(text) catch e { return "{e.line}:{e.column}: {e.message}" }
  "accepted"
}

pub fn plant_of(text: Str) -> Transfer {
  design.parse("controller = [1] / [1] plant = {text}").plant
}

// ---- Polynomials whose roots are known because they're built from them ----

pub type Small = Int where -12 <= it <= 12
pub type Scale = Int where 1 <= it <= 12

// The root re / scale, or the two roots (re ± im i) / scale.
pub type Factor = real(re: Small, scale: Scale) | pair(re: Small, im: Small, scale: Scale)

pub fn Factor.coefficients(self) -> List<Int> {
  match self {
    :real(re, scale) => [scale, -re]
    :pair(re, im, scale) => [scale * scale, -2 * re * scale, re * re + im * im]
  }
}

// Returns true if the roots are strictly inside the circle of radius above / below.
pub fn Factor.is_inside(self, above: Int = 1, below: Int = 1) -> Bool {
  (square, scale) = match self {
    :real(re, scale) => (re * re, scale)
    :pair(re, im, scale) => (re * re + im * im, scale)
  }

  i128(square) * below * below < i128(scale) * scale * above * above
}

pub fn expand(factors: [Factor]) -> List<Integer> {
  var product = integers([1])
  for factor in factors {
    terms = factor.coefficients()
    var next = List.filled(product.size + terms.size - 1, Integer.from_int(0))
    for i, a in product {
      for j, b in terms { next[i + j] = next[i + j].add(a.mul_int(b)) }
    }

    product = next
  }

  product
}
