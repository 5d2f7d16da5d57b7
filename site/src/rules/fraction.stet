// Exact positive fractions. Rates, shutter times and speeds are all kept this way, and are rounded
// only to be shown.
import json { Json }
import ./divisors
import ./reading { last_place, read_decimal }

pub type Positive = Int where it > 0
pub type Places = Int where 0 <= it <= 4

// A fraction is always in its lowest terms, so `==` compares two by their values.
pub type Fraction { pub readonly top: Positive, pub readonly bottom: Positive }
  claim @top.gcd(@bottom) == 1

pub Fraction is Json

pub fn Fraction.new(top: Positive, bottom: Positive) -> Fraction {
  claim result.top * bottom == top * result.bottom
  claim result.top <= top and result.bottom <= bottom
  claim never panics

  proof divisors.lowest_terms(top, bottom)
  common = top.gcd(bottom)
  Fraction { top: top / common, bottom: bottom / common }
}

pub fn whole(number: Positive) -> Fraction {
  claim result.top == number and result.bottom == 1

  Fraction(number, 1)
}

// Whether this is exactly top/bottom, which needn't be in its lowest terms.
pub spec fn Fraction.equals(self, top: Int, bottom: Int) -> Bool { @top * bottom == top * @bottom }

pub spec fn is_no_more(a: Fraction, b: Fraction) -> Bool { a.top * b.bottom <= b.top * a.bottom }

pub spec fn is_ascending(values: [Fraction]) -> Bool {
  every later in 0..values.size {
    every earlier in 0..later { not is_no_more(values[later], values[earlier]) }
  }
}

pub fn Fraction.times(self, other: Fraction) -> Fraction {
  claim result.equals(@top * other.top, @bottom * other.bottom)

  Fraction(@top * other.top, @bottom * other.bottom)
}

pub fn Fraction.over(self, other: Fraction) -> Fraction {
  claim result.equals(@top * other.bottom, @bottom * other.top)

  Fraction(@top * other.bottom, @bottom * other.top)
}

pub fn Fraction.is_at_most(self, other: Fraction) -> Bool {
  @top * other.bottom <= other.top * @bottom
}

pub fn Fraction.is_below(self, other: Fraction) -> Bool { not other.is_at_most(self) }

pub fn Fraction.is_whole(self) -> Bool { @bottom == 1 }

pub fn Fraction.floor(self) -> Int { @top / @bottom }

pub fn Fraction.to_float(self) -> F64 { F64(@top) / F64(@bottom) }

// How many times the larger of two fractions is the smaller. Speeds and exposures are felt by their
// ratios, so half of something is as far from it as double.
pub fn Fraction.gap_to(self, other: Fraction) -> Fraction {
  claim result.equals(larger_of(self, other), smaller_of(self, other))

  if @is_at_most(other) { other.over(self) } else { @over(other) }
}

// Whether the larger of the two is at most `factor` times the smaller.
pub fn Fraction.is_within(self, factor: Fraction, other: Fraction) -> Bool {
  claim result == (larger_of(self, other) * factor.bottom <= factor.top * smaller_of(self, other))

  @gap_to(other).is_at_most(factor)
}

pub fn Fraction.is_nearer_than(self, other: Fraction, target: Fraction) -> Bool {
  claim result == not is_as_near(other, self, target)

  @gap_to(target).is_below(other.gap_to(target))
}

// Whether `a` is at least as near to the target as `b` is, by ratio.
pub spec fn is_as_near(a: Fraction, b: Fraction, target: Fraction) -> Bool {
  opaque

  larger_of(a, target) * smaller_of(b, target) <= larger_of(b, target) * smaller_of(a, target)
}

// These are the tops of two fractions, once they're put over the same bottom.
pub spec fn larger_of(a: Fraction, b: Fraction) -> Int {
  claim result > 0

  max(a.top * b.bottom, b.top * a.bottom)
}

pub spec fn smaller_of(a: Fraction, b: Fraction) -> Int {
  claim result > 0

  min(a.top * b.bottom, b.top * a.bottom)
}

// Of two items that are equally near the target, the earlier wins.
pub fn nearest<T: Copy + Equal + Owned>(
  items: [T],
  target: Fraction,
  measure: fn(T) -> Fraction,
) -> T? {
  claim (result is none) == items.is_empty()
  claim if result is some(found) { items.has(found) }
  claim if result is some(found) {
    every item in items { is_as_near(measure(found), measure(item), target) }
  }

  claim if result is some(found) {
    any at in 0..items.size {
      items[at] == found and every earlier in items[..at] {
        not is_as_near(measure(earlier), measure(found), target)
      }
    }
  }

  var best = try items.first()
  spec var best_at = 0
  for at, item in items {
    invariant 0 <= best_at < items.size and items[best_at] == best
    invariant every earlier in items[..best_at] {
      not is_as_near(measure(earlier), measure(best), target)
    }

    invariant every done in items[..at] { is_as_near(measure(best), measure(done), target) }

    prove every done in items[..=at] {
      if is_as_near(measure(best), measure(done), target) {
        is_as_near(measure(best), measure(item), target)
          or is_as_near(measure(item), measure(done), target)
      }
    } by {
      nearness_is_an_order(measure(best), measure(item), measure(done), target)
    }

    if measure(item).is_nearer_than(measure(best), target) {
      best = item
      spec best_at = at
    }
  }

  best
}

// The nearest to the target, and the smaller of two that are equally near, in any order of items.
pub fn smallest_of_nearest(items: [Fraction], target: Fraction) -> Fraction? {
  claim (result is none) == items.is_empty()
  claim if result is some(found) {
    items.has(found) and every item in items {
      is_as_near(found, item, target)
        and (is_no_more(found, item) or not is_as_near(item, found, target))
    }
  }

  var best = try nearest(items, target, item => item)
  for at, item in items {
    invariant items.has(best) and every other in items { is_as_near(best, other, target) }
    invariant every done in items[..at] {
      is_no_more(best, done) or not is_as_near(done, best, target)
    }

    if item.is_below(best) and not best.is_nearer_than(item, target) {
      prove every other in items { is_as_near(item, other, target) } by {
        nearness_is_an_order(best, item, other, target)
      }

      prove every done in items[..at] {
        is_no_more(item, done) or not is_as_near(done, item, target)
      } by {
        nearness_is_an_order(item, done, best, target)
      }

      best = item
    }
  }

  best
}

// Writes "25/12", or "2" for a whole number.
pub fn Fraction.text(self) -> Text {
  claim reading.is_exact(result, self)

  if @is_whole() { "{@top}" } else { "{@top}/{@bottom}" }
}

// The nearest number of tenths, hundredths and so on.
pub fn Fraction.rounded(self, places: Places) -> Int {
  claim result >= 0 and reading.is_nearest(result * last_place(places), self, places)

  (2 * @top * scale_of(places) + @bottom) / (2 * @bottom)
}

// Writes the nearest decimal of at most so many places, such as "172.8" or "180".
pub fn Fraction.decimal(self, places: Places) -> Text {
  claim reading.is_rounded(result, self, places)
  claim read_decimal(result) == @rounded(places) * last_place(places)

  decimal_text(@rounded(places), places)
}

// The same, but rounded up, so that a figure that's over a limit never looks as if it meets it.
pub fn Fraction.decimal_rounded_up(self, places: Places) -> Text {
  claim reading.is_rounded_up(result, self, places)

  decimal_text((@top * scale_of(places)).ceil_div(@bottom), places)
}

// The same, but rounded down, so that a limit never looks higher than it is.
pub fn Fraction.decimal_rounded_down(self, places: Places) -> Text {
  claim reading.is_rounded_down(result, self, places)

  decimal_text(@top * scale_of(places) / @bottom, places)
}

// The same as `decimal`, with "≈" in front if anything was lost.
pub fn Fraction.marked_decimal(self, places: Places) -> Text {
  claim reading.is_marked(result, self, places)

  is_exact = scale_of(places) % @bottom == 0
  proof divisors.multiples_of_gcd(scale_of(places), @bottom, @top, @bottom)
  proof reading.rounding_loses_nothing(self, places, @rounded(places))
  if is_exact { @decimal(places) } else { "≈{@decimal(places)}" }
}

fn scale_of(places: Places) -> Positive {
  claim result == 10.power(places) and result * last_place(places) == reading.one

  10.pow(places)
}

fn decimal_text(units: Int, places: Places) -> Text {
  require units >= 0
  claim read_decimal(result) == units * last_place(places)

  if places == 0 { return "{units}" }
  if units % 10 == 0 { return decimal_text(units / 10, places - 1) }
  scale = scale_of(places)
  "{units / scale}.{(units % scale).zero_pad(places)}"
}

// If `left` is a/b and `right` is c/d, they compare as those do.
pub proof fn reducing_keeps_order(left: Fraction, a: Int, b: Int, right: Fraction, c: Int, d: Int) {
  require b > 0, left.top * b == a * left.bottom
  require d > 0, right.top * d == c * right.bottom
  claim (left.top * right.bottom <= right.top * left.bottom) == (a * d <= c * b)
}

// If `part` is a/b and `product` is `part` times c/d, then `product` is a/b times c/d.
pub proof fn product_of(product: Fraction, part: Fraction, a: Int, b: Int, c: Int, d: Int) {
  require part.equals(a, b), product.equals(part.top * c, part.bottom * d)
  claim product.equals(a * c, b * d)
}

proof fn nearness_is_an_order(a: Fraction, b: Fraction, c: Fraction, target: Fraction) {
  claim is_as_near(a, b, target) or is_as_near(b, a, target)
  claim if is_as_near(b, a, target) and is_as_near(a, c, target) { is_as_near(b, c, target) }
}

// If a/b is at most c/d, which is at most e/f, then a/b is at most e/f.
proof fn order_carries_over(a: Int, b: Int, c: Int, d: Int, e: Int, f: Int) {
  require b > 0, d > 0, f > 0
  claim if a * d <= c * b and c * f <= e * d { a * f <= e * b }
}

// What lies between a fraction and the target is at least as near to it.
pub proof fn between_is_nearer(near: Fraction, far: Fraction, target: Fraction) {
  require (is_no_more(far, near) and is_no_more(near, target))
    or (is_no_more(target, near) and is_no_more(near, far))
  claim is_as_near(near, far, target)

  order_carries_over(far.top, far.bottom, near.top, near.bottom, target.top, target.bottom)
}
