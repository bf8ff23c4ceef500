// Lemmas and private definitions for tally.stet.

part of tally

spec fn digits_from(tally: [Plane], first: Int, k: Int) -> Int {
  claim 0 <= result < top(tally.size - first + 1)
  decreases tally.size - first

  if first < 0 or first >= tally.size { return 0 }
  Int(is_set(tally[first], k)) + 2 * digits_from(tally, first + 1, k)
}

proof fn same_digits(a: [Plane], b: [Plane], first: Int, k: Int) {
  require a.size == b.size, first >= 0
  require every digit in first..a.size { is_set(a[digit], k) == is_set(b[digit], k) }
  claim digits_from(a, first, k) == digits_from(b, first, k)
  decreases a.size - first

  if first < a.size { same_digits(a, b, first + 1, k) }
}

spec fn halved(number: Int, times: Int) -> Int {
  if times <= 0 { number } else { halved(number, times - 1) / 2 }
}

proof fn spells(tally: [Plane], number: Int, first: Int, k: Int) {
  require 1 <= first <= tally.size, 0 <= halved(number, first - 1) < top(tally.size - first + 1)
  require every digit in first..tally.size {
    is_set(tally[digit], k) == (halved(number, digit - 1) % 2 == 1)
  }

  claim digits_from(tally, first, k) == halved(number, first - 1)
  decreases tally.size - first

  if first < tally.size { spells(tally, number, first + 1, k) }
}

// Whether a carry into the third digit gets as far as this one.
spec fn carries(tally: [Plane], has_carry: Bool, digit: Int, k: Int) -> Bool {
  if digit <= 3 or digit > tally.size { return has_carry }
  carries(tally, has_carry, digit - 1, k) and is_set(tally[digit - 1], k)
}

proof fn carrying_adds(before: [Plane], after: [Plane], has_carry: Bool, first: Int, k: Int) {
  require 3 <= first <= before.size, after.size == before.size
  require every digit in first..before.size {
    is_set(after[digit], k) == (is_set(before[digit], k) != carries(before, has_carry, digit, k))
  }

  claim digits_from(after, first, k)
      + (if carries(before, has_carry, before.size, k) { top(before.size - first + 1) } else { 0 })
    == digits_from(before, first, k) + Int(carries(before, has_carry, first, k))
  decreases before.size - first

  if first < before.size { carrying_adds(before, after, has_carry, first + 1, k) }
}
