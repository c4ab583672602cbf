// Chooses the numbers of one message's fields, or of one enum's values.
import ./numbers {
  Range, is_covered, is_int32, is_valid, max_number, max_short_number, max_value, range_with,
}
import ./types { Kind }

pub data Request {
  // The shipped number that the field keeps, or none if it needs one that has never shipped.
  kept: Int? = none,
  // The number that the field has in the edited file.
  written: Int? = none,
  is_frequent: Bool = false,
}

// There's no number left for the request at this position.
pub data OutOfNumbers { index: Size }

// The numbers that can still be handed out: all the valid ones but these.
type Pool { kind: Kind, taken: Set<Int>, blocked: [Range] }

fn Pool.is_free(self, number: Int) -> Bool {
  @kind.allows(number) and not @taken.has(number) and range_with(@blocked, number) is none
}

spec fn Pool.is_full(self, first: Int, last: Int) -> Bool {
  every number: Int { not (first <= number <= last and @is_free(number)) }
}

fn Pool.lowest_free(self, first: Int, last: Int) -> Int? {
  require last <= max_value
  claim if result is some(found) { first <= found <= last and @is_free(found) }
  claim @is_full(first, if result is some(found) { found - 1 } else { last })

  var at = first
  while at <= last {
    if @is_free(at) { return at }
    at = if range_with(@blocked, at) is some(range) { range.last + 1 } else { at + 1 }
  }

  none
}

// What holds while the numbers are being chosen.
spec fn is_sound(requests: [Request], shipped: Set<Int>, pool: Pool, chosen: [Int?]) -> Bool {
  chosen.size == requests.size
    and pool.kind is :message
    and (every number in shipped { pool.taken.has(number) })
    and (every number in pool.taken {
      shipped.has(number) or any choice in chosen { choice == number }
    })
    and (every i in 0..chosen.size {
      if requests[i].kept is some(kept) {
        chosen[i] == kept
      } else if chosen[i] is some(number) {
        pool.taken.has(number)
          and is_unused(number, shipped, pool.blocked)
          and every j in 0..chosen.size { i == j or chosen[j] != number }
      } else {
        true
      }
    })
}

pub spec fn is_unused(number: Int, shipped: Set<Int>, blocked: [Range]) -> Bool {
  is_valid(number) and not shipped.has(number) and not is_covered(blocked, number)
}

// Whether an ordinary new field has a short number that its author didn't write.
pub spec fn takes_short(request: Request, chosen: Int?) -> Bool {
  request.kept is none
    and not request.is_frequent
    and chosen != request.written
    and (chosen is some(number) and number <= 15)
}

// Returns a number for each request. A number that's written in the file stays if it's free, since
// an earlier run or the author chose it. Ordinary fields leave the short numbers for frequent ones
// to come, since a number can't be taken back once it has shipped.
pub fn allocate(requests: [Request], shipped: Set<Int>, blocked: [Range]) -> List<Int> {
  proved require every request in requests {
    if request.kept is some(kept) { shipped.has(kept) }
  }

  claim if succeeds { result.size == requests.size }

  // A field gets the number that it keeps, or else one that's unused and goes to no other field.
  claim if succeeds {
    every i in 0..requests.size {
      if requests[i].kept is some(kept) {
        result[i] == kept
      } else {
        is_unused(result[i], shipped, blocked)
          and every j in 0..requests.size { i == j or result[j] != result[i] }
      }
    }
  }

  // A new frequent field gets a long number only if no short one is left.
  claim if succeeds {
    every i in 0..requests.size {
      if requests[i].kept is none and requests[i].is_frequent and result[i] > 15 {
        every short in 1..=15 { not is_unused(short, shipped, blocked) or result.has(short) }
      }
    }
  }

  // An ordinary field is given a short number only if no long one is left.
  claim if succeeds {
    every i in 0..requests.size {
      if takes_short(requests[i], result[i]) {
        every long in 16..=max_number { not is_unused(long, shipped, blocked) or result.has(long) }
      }
    }
  }

  claim if (every request in requests { request.kept is not none }) { succeeds }

  // It fails only if there are fewer unused numbers than requests.
  claim if fails {
    any unused: List<Int> {
      unused.size < requests.size and every number: Int {
        not is_unused(number, shipped, blocked) or unused.has(number)
      }
    }
  }

  var pool = Pool { kind: :message, taken: copy shipped, blocked }
  var chosen = requests.map(request => request.kept)

  for index, request in requests {
    invariant is_sound(requests, shipped, pool, chosen)
    invariant every i in index..requests.size { chosen[i] == requests[i].kept }
    invariant every i in 0..requests.size { not takes_short(requests[i], chosen[i]) }

    if request.kept is none and request.written is some(number) and pool.is_free(number) {
      pool.taken.add(number)
      chosen[index] = number
    }
  }

  for index, request in requests {
    invariant is_sound(requests, shipped, pool, chosen)
    invariant every i in 0..index { not wants_short(requests[i], chosen[i]) }
    invariant every i in 0..requests.size { not takes_short(requests[i], chosen[i]) }

    if not wants_short(request, chosen[index]) { continue }
    short = pool.lowest_free(1, max_short_number) else break
    if chosen[index] is some(long) { _ = pool.taken.swap_remove(long) }
    pool.taken.add(short)
    chosen[index] = short
  }

  var next_long = max_short_number + 1
  for index in 0..requests.size {
    invariant is_sound(requests, shipped, pool, chosen)
    invariant every i in 0..index { chosen[i] is not none }
    invariant (every i in 0..requests.size { not wants_short(requests[i], chosen[i]) })
      or pool.is_full(1, 15)
    invariant next_long >= 16 and pool.is_full(16, next_long - 1)
    invariant (every i in 0..requests.size { not takes_short(requests[i], chosen[i]) })
      or pool.is_full(16, max_number)

    if chosen[index] is not none { continue }
    spec given = numbers_in(chosen)
    prove given.size < requests.size
    prove every number in pool.taken { shipped.has(number) or given.has(number) }
    long = pool.lowest_free(next_long, max_number)
    number = long else pool.lowest_free(1, max_short_number) else fail OutOfNumbers { index }
    next_long = max(next_long, number + 1)
    pool.taken.add(number)
    chosen[index] = number
  }

  chosen.map(number => number else panic("the last loop numbers every field"))
}

pub spec fn is_unused_value(number: Int, shipped: Set<Int>, blocked: [Range]) -> Bool {
  is_int32(number) and not shipped.has(number) and not is_covered(blocked, number)
}

// Whether a shipped value is written with the number that it keeps.
pub spec fn stays_on_one(requests: [Request], number: Int) -> Bool {
  any request in requests { request.kept == number and request.written == number }
}

// What holds while an enum's numbers are being chosen.
spec fn are_values_sound(
  requests: [Request],
  shipped: Set<Int>,
  pool: Pool,
  chosen: [Int?],
  allows_aliases: Bool,
) -> Bool {
  chosen.size == requests.size
    and (every number in shipped { pool.taken.has(number) })
    and every i in 0..chosen.size {
      if requests[i].kept is some(kept) {
        chosen[i] == kept
      } else if chosen[i] is some(number) {
        pool.taken.has(number)
          and if allows_aliases and requests[i].written == number {
            is_unused_value(number, shipped, pool.blocked) or stays_on_one(requests, number)
          } else {
            is_unused_value(number, shipped, pool.blocked)
              and every j in 0..chosen.size { i == j or chosen[j] != number }
          }
      } else {
        true
      }
    }
}

// Returns a number for each of an enum's values. The first gets 0 if it can, since cars take a
// missing value for 0.
pub fn allocate_values(
  requests: [Request],
  shipped: Set<Int>,
  blocked: [Range],
  allows_aliases: Bool = false,
) -> List<Int> {
  proved require every request in requests {
    if request.kept is some(kept) { shipped.has(kept) }
  }

  claim if succeeds { result.size == requests.size }

  // A value gets the number that it keeps, or an unused one of its own, or is written as an alias.
  claim if succeeds {
    every i in 0..requests.size {
      if requests[i].kept is some(kept) {
        result[i] == kept
      } else if allows_aliases and requests[i].written == result[i] {
        is_unused_value(result[i], shipped, blocked) or stays_on_one(requests, result[i])
      } else {
        is_unused_value(result[i], shipped, blocked)
          and every j in 0..requests.size { i == j or result[j] != result[i] }
      }
    }
  }

  var pool = Pool { kind: :enum, taken: copy shipped, blocked }
  var chosen = requests.map(request => request.kept)

  // The numbers that stay on a value that they're written on. Only those can get a new alias.
  var staying = Set<Int>()
  for request in requests {
    if request.kept is some(number) and request.written == number { staying.add(number) }
  }

  for index, request in requests {
    invariant are_values_sound(requests, shipped, pool, chosen, allows_aliases)
    invariant every i in 0..requests.size {
      chosen[i] == requests[i].kept or (i < index and chosen[i] == requests[i].written)
    }

    invariant every number in staying {
      is_unused_value(number, shipped, blocked) or stays_on_one(requests, number)
    }

    if request.kept is none
        and request.written is some(number)
        and (pool.is_free(number) or (allows_aliases and staying.has(number))) {
      pool.taken.add(number)
      staying.add(number)
      chosen[index] = number
    }
  }

  var next = 1
  for index in 0..requests.size {
    invariant are_values_sound(requests, shipped, pool, chosen, allows_aliases)
    invariant every i in 0..index { chosen[i] is not none }

    if chosen[index] is not none { continue }
    first = if index == 0 { 0 } else { next }
    number = pool.lowest_free(first, max_value) else fail OutOfNumbers { index }
    next = number + 1
    pool.taken.add(number)
    chosen[index] = number
  }

  chosen.map(number => number else panic("the last loop numbers every value"))
}

fn wants_short(request: Request, chosen: Int?) -> Bool {
  has_short = chosen is some(number) and number <= max_short_number
  request.is_frequent and request.kept is none and not has_short
}

spec fn numbers_in(chosen: [Int?]) -> [Int] {
  claim result.size <= chosen.size
  claim every choice in chosen {
    if choice is some(number) { result.has(number) } else { result.size < chosen.size }
  }

  claim every number in result {
    any choice in chosen { choice == number }
  }

  if chosen.size == 0 { return [] }
  earlier = numbers_in(chosen[..chosen.size - 1])
  if chosen[chosen.size - 1] is some(number) { earlier + [number] } else { earlier }
}
