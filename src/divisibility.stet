// Facts about whole multiples, for proofs. None of this runs.
import big { power }

pub spec fn divides(divisor: Int, n: Int) -> Bool {
  opaque

  divisor > 0 and n % divisor == 0
}

pub proof fn product_is_multiple(divisor: Int, times: Int, n: Int) {
  require divisor > 0, n == times * divisor
  claim divides(divisor, n)
}

// Returns n / divisor, where that leaves no remainder.
pub spec fn quotient(n: Int, divisor: Int) -> Int {
  opaque

  claim if divides(divisor, n) { divisor > 0 and n == result * divisor }

  if divisor > 0 { n / divisor } else { 0 }
}

// An odd number shares no factor with a power of two. So if m odd == n 2^bits, each of them divides
// the other side's cofactor.
pub proof fn odd_and_twos_are_coprime(odd: Int, m: Int, bits: Int, n: Int) {
  require odd > 0, odd % 2 == 1, m * odd == n * power(2, bits)
  decreases max(bits, 0)
  claim divides(power(2, bits), m) and divides(odd, n)

  if bits > 0 {
    half = n * power(2, bits - 1) - m * (odd / 2)
    odd_and_twos_are_coprime(odd, half, bits - 1, n)
  }
}

pub proof fn odd_ignores_twos(odd: Int, bits: Int, n: Int) {
  require odd % 2 == 1
  claim divides(odd, power(2, bits) * n) == divides(odd, n)

  if divides(odd, power(2, bits) * n) {
    odd_and_twos_are_coprime(odd, quotient(power(2, bits) * n, odd), bits, n)
  }
}

pub proof fn bases_multiply(a: Int, b: Int, n: Int) {
  decreases max(n, 0)
  claim power(a * b, n) == power(a, n) * power(b, n)

  if n > 0 { bases_multiply(a, b, n - 1) }
}

pub proof fn exponents_multiply(base: Int, m: Int, n: Int) {
  require m >= 0, n >= 0
  decreases n
  claim power(power(base, m), n) == power(base, m * n)

  if n > 0 {
    exponents_multiply(base, m, n - 1)
    big.exponents_add(base, m, m * (n - 1))
  }
}
