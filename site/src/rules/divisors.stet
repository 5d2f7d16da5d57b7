// Facts about whole numbers that the proofs need. None of this is built into the page.

// Two numbers have nothing left in common once their greatest common divisor is taken out.
pub proof fn lowest_terms(a: Int, b: Int) {
  require a > 0, b > 0
  claim (a / a.gcd(b)).gcd(b / a.gcd(b)) == 1

  common = a.gcd(b)
  left = (a / common).gcd(b / common)

  // Anything left in common would have made a greater common divisor.
  prove common % (common * left) == 0
}

proof fn multiple_of_multiple(number: Int, divisor: Int, times: Int) {
  require number >= 0, divisor > 0, times >= 0, number % divisor == 0
  claim (number * times) % divisor == 0
}

// One step of Euclid's algorithm leaves the common divisors as they were.
proof fn remainder_is_multiple(p: Int, q: Int, times: Int, divisor: Int) {
  require p >= 0, q > 0, times > 0, divisor > 0, (times * q) % divisor == 0
  claim ((times * p) % divisor == 0) == ((times * (p % q)) % divisor == 0)

  multiple_of_multiple(times * q, divisor, p / q)
}

// top/bottom times the gcd of p and q is whole just when it's whole times each of them.
pub proof fn multiples_of_gcd(top: Int, bottom: Int, p: Int, q: Int) {
  require top > 0, bottom > 0, 0 < p <= Int.max_value(), 0 <= q <= Int.max_value()
  claim ((top * p.gcd(q)) % bottom == 0) == ((top * p) % bottom == 0 and (top * q) % bottom == 0)
  decreases q

  if q == 0 { return }
  multiples_of_gcd(top, bottom, q, p % q)
  if (top * q) % bottom == 0 { remainder_is_multiple(p, q, top, bottom) }
}
