// Why the search for a bound starts from a rate that's too low and one that's allowed.
part of decay

proof fn one_place_fewer(p: [Int], limit: Number, places: Int) {
  require places > 0, can_show(p, limit, places), not can_show(p, limit, places - 1)

  spec low = 10 * highest_digits(limit, places - 1)
  claim low < highest_digits(limit, places)
    and not textbook.passes_within(p, low, power(10, places))

  fewer = highest_digits(limit, places - 1)
  prove power(10, places) == 10 * power(10, places - 1)
  textbook.ignores_common_factor(p, fewer, power(10, places - 1), 10)
}

proof fn rounds_down(whole: Int, above: Int, below: Int) {
  require below > 0, big.is_rounded_quotient(whole, above, below, :floor)
  claim whole == above.floor_div(below)
}
