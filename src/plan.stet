// Decides what one message's numbers should be.
import ./allocation { Request }
import ./field_matching
import ./history { History, Signature }
import ./matching { Match }
import ./numbers { is_covered }
import ./reservations { is_lost_to_extensions, is_reserved_by, is_still_required }
import ./rewrite { Numbering }
import ./syntax { Field, Message }
import ./terms {
  has_base_fields, has_type_of, is_barred_by_release, is_clear_edit, is_due_in_base, is_forerunner,
  is_heir, is_heir_in_base, is_owed,
}
import ./tokens { Problem }

// `matches` gives the reason for each number.
pub data Plan { numbering: Numbering, matches: List<Match> }

// Whether the message keeps its fields off a number, once it has its new reservations.
spec fn is_set_aside(message: Message, plan: Plan, number: Int) -> Bool {
  is_covered(message.reserved + message.extensions, number)
    or is_reserved_by(plan.numbering.reservations, number)
}

// Whether a new field may have the number. The limits are those of the wire format.
spec fn is_available(message: Message, history: History, number: Int) -> Bool {
  (1 <= number < 19_000 or 20_000 <= number < 1 << 29)
    and not history.holders.has(number)
    and not is_covered(message.reserved + message.extensions, number)
    and not is_covered(history.reserved.keys(), number)
    and not is_covered(history.extensions.keys(), number)
}

// Whether as many numbers are available as the message has fields: no shorter list has them all.
spec fn has_room(message: Message, history: History) -> Bool {
  every few: List<Int> {
    few.size >= message.fields.size or any number: Int {
      is_available(message, history, number) and not few.has(number)
    }
  }
}

// Whether a field is written with a number that a release bars it from, and is owed no other.
spec fn strands_a_field(message: Message, signatures: [Signature], history: History) -> Bool {
  any i in 0..message.fields.size {
    message.fields[i].number is some(written)
      and is_barred_by_release(message, history, signatures[i], written)
      and every number: Int {
        not is_owed(message, signatures, history, signatures[i], number)
      }
  }
}

// Whether each number that old cars still require is owed to a field.
spec fn keeps_required_fields(message: Message, signatures: [Signature], history: History) -> Bool {
  every number: Int {
    if is_still_required(message, history, number) {
      any field in signatures { is_owed(message, signatures, history, field, number) }
    }
  }
}

// Whether the message is just as a fix's base has it.
spec fn is_as_shipped(message: Message, signatures: [Signature], base: History) -> Bool {
  has_base_fields(message, signatures, base)
    and (every number: Int {
      if base.holders.has(number) {
        any field in message.fields { field.number == number }
      }
    })
    and (every range in base.reserved { message.reserved.has(range) })
    and every range in message.extensions { base.extensions.has(range) }
}

// `signatures` are those of the message's fields. In a fix, `base` is the part of the history that
// comes from the release that's being fixed.
pub fn decide(message: Message, signatures: [Signature], history: History, base: History?) -> Plan {
  require signatures.size == message.fields.size, message.kind is :message
  proved require if base is some(release) { history.includes(release) }
  claim if succeeds { result.numbering.numbers.size == message.fields.size }

  // An edit that leaves no doubt is accepted.
  claim if base is none
      and is_clear_edit(message, signatures, history)
      and has_room(message, history)
      and not strands_a_field(message, signatures, history)
      and keeps_required_fields(message, signatures, history)
      and (every number: Int { not is_lost_to_extensions(message, history, number) }) {
    succeeds
  }

  // A release's own message passes unchanged as a fix, whatever the other releases have.
  claim if base is some(release) and is_as_shipped(message, signatures, release) {
    succeeds and result.numbering.reservations.size == 0 and every i in 0..message.fields.size {
      message.fields[i].number == result.numbering.numbers[i]
    }
  }

  // A field of a fix's base gets the number that it has there, whatever the other releases have.
  claim if succeeds and base is some(release) {
    every i in 0..message.fields.size {
      every number: Int {
        if is_due_in_base(message, signatures, history.holders, release, i, number) {
          result.numbering.numbers[i] == number
        }
      }
    }
  }

  // A fix gets no reservation that its base lacks, so it retires nothing.
  claim if succeeds and base is some(release) {
    every number: Int {
      if is_reserved_by(result.numbering.reservations, number) {
        is_covered(release.reserved.keys(), number)
      }
    }
  }

  // A number that has shipped goes only to that same field, with a type that every old car can
  // read. In a fix, it's enough that this holds of the base, and the field may have been renamed
  // since.
  claim if succeeds {
    every i in 0..message.fields.size {
      if history.holders.get(result.numbering.numbers[i]) is some(holders) {
        is_heir(signatures[i], holders)
          or (base is not none and is_forerunner(signatures[i], holders))
          or is_heir_in_base(base, history.holders, signatures[i], result.numbering.numbers[i])
      }
    }
  }

  // Cars with a fix also read newer releases, so it brings no new type to a shipped number.
  claim if succeeds and base is not none {
    every i in 0..message.fields.size {
      if history.holders.get(result.numbering.numbers[i]) is some(holders) {
        has_type_of(signatures[i], holders)
      }
    }
  }

  // A shipped field gets its number, whatever is written on it, unless that number is reserved or
  // another field's mark involves it. Its earlier numbers may have been retired, and its rename may
  // have shipped.
  claim if succeeds and base is none {
    every i in 0..message.fields.size {
      every number: Int {
        if is_owed(message, signatures, history, signatures[i], number) {
          result.numbering.numbers[i] == number
        }
      }
    }
  }

  // A field that's written with its shipped number never gets a fresh one just because a release
  // has reserved it.
  claim if succeeds {
    every i in 0..message.fields.size {
      if message.fields[i].number is some(written)
          and is_barred_by_release(message, history, signatures[i], written)
          and (base is none or has_type_of(signatures[i], history.holders[written])) {
        history.holders.has(result.numbering.numbers[i])
      }
    }
  }

  // No two fields have the same number, and none has a reserved one.
  claim if succeeds {
    every i in 0..message.fields.size {
      not is_set_aside(message, result, result.numbering.numbers[i])
        and every j in 0..i { result.numbering.numbers[j] != result.numbering.numbers[i] }
    }
  }

  // Nobody who reads only the new file can take a shipped or once reserved number for a free one.
  // A fix answers only for those of its base.
  claim if succeeds {
    every number: Int {
      past = base else history
      if past.holders.has(number) or is_covered(past.reserved.keys(), number) {
        result.numbering.numbers.has(number) or is_set_aside(message, result, number)
      }
    }
  }

  // A number that a release has reserved is never used again, but by the field that has it in a
  // fix's base.
  claim if succeeds {
    every i in 0..message.fields.size {
      number = result.numbering.numbers[i]
      not is_covered(history.reserved.keys(), number)
        or is_heir_in_base(base, history.holders, signatures[i], number)
    }
  }

  // The command is never the first to retire a number that has shipped as required.
  claim if succeeds and base is none {
    every number in history.required {
      result.numbering.numbers.has(number)
        or is_covered(message.reserved + message.extensions + history.reserved.keys(), number)
    }
  }

  // A frequent field gets a new long number only if every short one is taken.
  claim if succeeds {
    every i in 0..message.fields.size {
      if message.fields[i].marks.is_frequent
          and result.numbering.numbers[i] > 15
          and not history.holders.has(result.numbering.numbers[i]) {
        every short in 1..=15 {
          result.numbering.numbers.has(short) or not is_available(message, history, short)
        }
      }
    }
  }

  // A new number is valid, and no release has reserved it or set it aside for extensions.
  claim if succeeds {
    every number in result.numbering.numbers {
      history.holders.has(number) or is_available(message, history, number)
    }
  }

  // An ordinary field gets a new short number only if it's written there, or no long one is left.
  claim if succeeds {
    every i in 0..message.fields.size {
      if not message.fields[i].marks.is_frequent
          and result.numbering.numbers[i] <= 15
          and not history.holders.has(result.numbering.numbers[i])
          and message.fields[i].number != result.numbering.numbers[i] {
        every long: Int {
          if long > 15 and is_available(message, history, long) {
            result.numbering.numbers.has(long)
          }
        }
      }
    }
  }

  // An extension can't come by a number that has shipped or been reserved.
  claim if succeeds {
    every number: Int { not is_lost_to_extensions(message, history, number) }
  }

  prove if base is some(release) and is_as_shipped(message, signatures, release) {
    every range in message.extensions { history.records(:extensions(range)) }
  }

  reservations.check_extensions(message, history)
  matches = field_matching.find_fields(message, signatures, history, base)
  for index, found in matches {
    if found is :kept(_) { continue }
    field = message.fields[index]
    reservations.check_not_barred(message, history, base, history.holders, field, signatures[index])
  }

  // An extension may have shipped with any number in a range that a release set aside for them.
  blocked =
    message.reserved + message.extensions + history.reserved.keys() + history.extensions.keys()
  requests = requests_for(message, matches)
  numbers = allocation.allocate(requests, Set.of(history.holders.keys()), blocked) catch e {
    fail no_number_left(message.fields[e.index])
  }

  finish(message, history, base, matches, numbers)
}

// This and the functions below serve an enum too. There's a match for each field or value.
pub fn requests_for(message: Message, matches: [Match]) -> List<Request> {
  List.filled_by(matches.size, index => Request {
    kept: if matches[index] is :kept(number) { number } else { none },
    written: message.fields[index].number,
    is_frequent: message.fields[index].marks.is_frequent,
  })
}

pub fn no_number_left(field: Field) -> Problem {
  Problem { line: field.line, message: "there's no number left for {field.name}" }
}

// Adds the reservations that the chosen numbers call for. A fix answers only for its base's.
pub fn finish(
  message: Message,
  history: History,
  base: History?,
  take matches: List<Match>,
  take numbers: List<Int>,
) -> Plan {
  proved require if base is some(release) { history.includes(release) }
  proved require every number in numbers {
    not is_covered(history.reserved.keys(), number)
      or (base is some(release) and not is_covered(release.reserved.keys(), number))
  }

  // A fix that has all its base's reservations gets no more.
  claim if succeeds
      and base is some(release)
      and (every range in release.reserved { message.reserved.has(range) }) {
    result.numbering.reservations.size == 0
  }

  // No new reservation covers a number that's in use.
  claim if succeeds {
    every number in numbers { not is_reserved_by(result.numbering.reservations, number) }
  }

  prove if base is some(release) {
    every number: Int {
      if is_covered(release.reserved.keys(), number) { is_covered(history.reserved.keys(), number) }
    }
  } by {
    prove if base is some(release) {
      every range in release.reserved { history.records(:reserved(range)) }
    }
  }

  in_use = Set.of(numbers)
  reservations.check_not_retired(message, history, base, matches, in_use)
  missing = reservations.missing(message, base else history, in_use)
  prove missing.size == 0 or is_reserved_by(missing, missing[0].range.first)
  Plan { numbering: Numbering { numbers, reservations: missing }, matches }
}
