type Small = Int where 1 <= it <= 10_000

test "a fraction is kept in its lowest terms" {
  expect Fraction(50, 24).text() == "25/12"
  expect Fraction(48, 24).text() == "2"
  expect whole(50).over(Fraction(24_000, 1001)).text() == "1001/480"
}

test "dividing undoes multiplying" (a: Small, b: Small, c: Small, d: Small) {
  expect Fraction(a, b).times(Fraction(c, d)).over(Fraction(c, d)) == Fraction(a, b)
}

test "decimals are rounded, and lose their trailing zeros" {
  expect Fraction(864, 5).decimal(2) == "172.8"
  expect whole(180).decimal(2) == "180"
  expect Fraction(25, 12).decimal(2) == "2.08"
  expect Fraction(2, 3).decimal(2) == "0.67"
  expect Fraction(1999, 1000).decimal(2) == "2"
  expect Fraction(801, 100).decimal_rounded_up(1) == "8.1"
  expect Fraction(20, 7).decimal_rounded_down(2) == "2.85"
  expect whole(8).decimal_rounded_up(1) == "8"
  expect Fraction(25, 12).marked_decimal(2) == "≈2.08"
  expect Fraction(5, 4).marked_decimal(2) == "1.25"
}

test "nearness goes by ratio, and a tie goes to the earlier item" {
  expect nearest([1, 7], whole(3), n => whole(n)) == 7
  expect nearest([2, 8], whole(4), n => whole(n)) == 2
  expect nearest(List<Int>(), whole(4), n => whole(n)) is none
}
