// Facts about whole numbers that the proofs need. None of this is built into the page.

pub proof fn product_is_multiple(factor: Int, other: Int) {
  require factor > 0, other >= 0
  claim (factor * other) % factor == 0
}

// Two numbers have nothing left in common once their greatest common divisor is taken out.
pub proof fn lowest_terms(a: Int, b: Int) {
  require a > 0, b > 0
  claim (a / a.gcd(b)).gcd(b / a.gcd(b)) == 1

  common = a.gcd(b)
  left = (a / common).gcd(b / common)
  prove a == (common * left) * (a / common / left)
  prove b == (common * left) * (b / common / left)
  product_is_multiple(common * left, a / common / left)
  product_is_multiple(common * left, b / common / left)
  prove common % (common * left) == 0
}
