// The numbers of fields and enum values, and ranges of them. The limits come from the Protocol
// Buffers wire format.

pub const max_number = 536_870_911

// A field up to this number takes one byte to identify, and a later one takes two or more.
pub const max_short_number = 15

// An enum's value is sent as an int32.
pub const min_value = -2_147_483_648
pub const max_value = 2_147_483_647

// Both ends are included.
pub data Range { first: Int, last: Int } where min_value <= first <= last <= max_value

pub fn Range.has(self, number: Int) -> Bool { @first <= number <= @last }

// Shows it as a `reserved` statement has it, in which `max` stands for `greatest`.
pub fn Range.text(self, greatest: Int) -> Text {
  if @first == @last { return "{@first}" }
  if @last == greatest { "{@first} to max" } else { "{@first} to {@last}" }
}

// Protocol Buffers keeps 19,000 to 19,999 for itself.
pub fn is_valid(number: Int) -> Bool {
  1 <= number <= max_number and not (19_000 <= number <= 19_999)
}

pub spec fn is_int32(number: Int) -> Bool { -(1 << 31) <= number < 1 << 31 }

pub spec fn is_covered(ranges: [Range], number: Int) -> Bool {
  any range in ranges { range.first <= number <= range.last }
}

// Returns the first of the ranges that has the number.
pub fn range_with(ranges: [Range], number: Int) -> Range? {
  claim (result is not none) == is_covered(ranges, number)
  claim if result is some(range) { range.has(number) and ranges.has(range) }

  ranges.first_where(range => range.has(number))
}

// Returns the parts of `range` that none of `others` covers.
pub fn gaps(range: Range, others: [Range]) -> List<Range> {
  claim every number: Int {
    is_covered(result, number) == (range.has(number) and not is_covered(others, number))
  }

  var found = List<Range>(), at = range.first
  while at <= range.last {
    // `found` is the answer for the numbers below `at`.
    invariant every number: Int {
      is_covered(found, number)
        == (number < at and range.has(number) and not is_covered(others, number))
    }

    if range_with(others, at) is some(other) {
      at = other.last + 1
      continue
    }

    var last = range.last
    for index, other in others {
      invariant at <= last <= range.last
      invariant every earlier in others[..index] { earlier.first <= at or earlier.first > last }

      if at < other.first <= last { last = other.first - 1 }
    }

    found.push(Range { first: at, last })
    at = last + 1
  }

  found
}

expect [0, 1, 18_999, 19_000, 19_999, 20_000, 536_870_911, 536_870_912].filter(is_valid)
  == [1, 18_999, 20_000, 536_870_911]
