// Shows that making the cheapest joins gives the best list. Suppose that a line has a price in
// frames, which is between the dearest join that's made and the cheapest that isn't. Then no list
// costs less in frames and lines together, so none with as few lines has fewer frames.
part of uplink

// These two are about joining a range to the one before it.
spec fn can_join(missing: [Range], at: Int) -> Bool {
  0 < at < missing.size and missing[at - 1].from.boot == missing[at].until.boot
}

spec fn cost_of(missing: [Range], at: Int) -> Int {
  if can_join(missing, at) { missing[at].from.number - missing[at - 1].until.number } else { 0 }
}

spec fn lines_of(is_joined: [Bool]) -> Int { is_joined.count(each => not each) }

spec fn total_cost(missing: [Range], is_joined: [Bool], count: Int) -> Int {
  if count <= 0 or count > is_joined.size { return 0 }
  last = if is_joined[count - 1] { cost_of(missing, count - 1) } else { 0 }
  total_cost(missing, is_joined, count - 1) + last
}

spec fn are_cheapest(missing: [Range], is_joined: [Bool]) -> Bool {
  is_joined.size == missing.size and every i in 0..missing.size {
    if is_joined[i] {
      can_join(missing, i) and every j in 0..missing.size {
        if can_join(missing, j) and not is_joined[j] { cost_of(missing, i) <= cost_of(missing, j) }
      }
    }
  }
}

spec fn are_all_joins(missing: [Range], is_joined: [Bool]) -> Bool {
  every i, each in is_joined { each == can_join(missing, i) }
}

spec fn ends_with(range: Range, gap: Range) -> Bool {
  range.until == gap.until and range.from <= gap.from and range.from.boot == gap.from.boot
}

spec fn is_price(price: Int, missing: [Range], is_joined: [Bool]) -> Bool {
  price >= 0 and every i, each in is_joined {
    if each {
      can_join(missing, i) and cost_of(missing, i) <= price
    } else {
      not can_join(missing, i) or price <= cost_of(missing, i)
    }
  }
}

spec fn dearest_join(missing: [Range], is_joined: [Bool], count: Int) -> Int {
  require 0 <= count <= is_joined.size
  claim result >= 0 and every i in 0..count { not is_joined[i] or cost_of(missing, i) <= result }
  claim result == 0 or any i in 0..count { is_joined[i] and cost_of(missing, i) == result }

  if count == 0 { return 0 }
  last = if is_joined[count - 1] { cost_of(missing, count - 1) } else { 0 }
  max(dearest_join(missing, is_joined, count - 1), last)
}

// This is about the first `count` of the missing ranges, and takes the last one off `other`.
proof fn no_list_is_cheaper(
  missing: [Range],
  is_joined: [Bool],
  price: Int,
  count: Int,
  other: [Range],
) {
  require are_in_order(missing), 0 <= count <= missing.size, is_joined.size == missing.size
  require is_price(price, missing, is_joined), is_allowed(other, missing[..count])
  claim total_length(missing[..count])
      + total_cost(missing, is_joined, count)
      + price * lines_of(is_joined[..count])
    <= total_length(other) + price * other.size
  decreases count + other.size

  if other.size == 0 { return }

  (rest, last) = (other[..other.size - 1], other[other.size - 1])
  if count == 0 or not contains(last, missing[count - 1]) {
    no_list_is_cheaper(missing, is_joined, price, count, rest)
    return
  }

  if count > 1 and contains(last, missing[count - 2]) {
    shorter = Range { ..last, until: missing[count - 2].until }
    no_list_is_cheaper(missing, is_joined, price, count - 1, rest + [shorter])
  } else {
    no_list_is_cheaper(missing, is_joined, price, count - 1, rest)
  }
}

proof fn no_list_is_better(missing: [Range], is_joined: [Bool], other: [Range]) {
  require are_in_order(missing), are_cheapest(missing, is_joined)
  claim if is_allowed(other, missing) and other.size <= lines_of(is_joined) {
    total_length(missing) + total_cost(missing, is_joined, missing.size) <= total_length(other)
  }

  claim if is_allowed(other, missing) and are_all_joins(missing, is_joined) {
    lines_of(is_joined) <= other.size
  }

  if not is_allowed(other, missing) { return }
  dearest = dearest_join(missing, is_joined, missing.size)
  no_list_is_cheaper(missing, is_joined, dearest, missing.size, other)
  if are_all_joins(missing, is_joined) {
    // At this price, one more line would cost more than all of the other list's extra frames.
    surplus =
      total_length(other) - total_length(missing) - total_cost(missing, is_joined, missing.size)
    no_list_is_cheaper(missing, is_joined, max(dearest, surplus + 1), missing.size, other)
  }
}
