// Decides what one enum's numbers should be.
import ./allocation
import ./history { History, Signature }
import ./matching { Match }
import ./numbers { is_covered, is_int32 }
import ./plan { Plan }
import ./reservations { is_reserved_by }
import ./syntax { Enum }
import ./terms {
  has_had, is_barred_by_release, is_due, is_due_in_base, is_forerunner, is_heir, is_heir_in_base,
  is_in_a_rename,
}
import ./tokens { Problem }
import ./value_matching

// Whether the enum keeps its values off a number, once it has its new reservations.
spec fn is_reserved(enum: Enum, plan: Plan, number: Int) -> Bool {
  is_covered(enum.reserved, number) or is_reserved_by(plan.numbering.reservations, number)
}

// Whether the value has shipped with the number. Unless a release has aliases there, or a fix's
// base gives it the number, it's also the same value as all that have.
spec fn is_holder(history: History, base: History?, value: Signature, number: Int) -> Bool {
  has_had(history.holders, value, number)
    and (history.aliases.has(number)
      or is_heir(value, history.holders[number])
      or (base is not none and is_forerunner(value, history.holders[number]))
      or is_heir_in_base(base, history.holders, value, number))
}

// `signatures` are those of the enum's values. In a fix, `base` is the part of the history that
// comes from the release that's being fixed.
pub fn decide(enum: Enum, signatures: [Signature], history: History, base: History?) -> Plan {
  require signatures.size == enum.fields.size, enum.kind is :enum, enum.extensions.is_empty()
  proved require if base is some(release) { history.includes(release) }
  claim if succeeds { result.numbering.numbers.size == enum.fields.size }

  // A value of a fix's base gets the number that it has there, whatever the other releases have.
  claim if succeeds and base is some(release) {
    every i in 0..enum.fields.size {
      every number: Int {
        if is_due_in_base(enum, signatures, history.holders, release, i, number) {
          result.numbering.numbers[i] == number
        }
      }
    }
  }

  // A fix gets no reservation that its base lacks, so it retires nothing.
  claim if succeeds and base is some(release) {
    every number: Int {
      if is_reserved_by(result.numbering.reservations, number) {
        is_covered(release.reserved.keys(), number)
      }
    }
  }

  // A number that has shipped goes only to a value that had it, or to one that's written as an
  // alias of such a value.
  claim if succeeds {
    every i in 0..enum.fields.size {
      number = result.numbering.numbers[i]
      not history.holders.has(number)
        or is_holder(history, base, signatures[i], number)
        or (enum.allows_aliases
          and enum.fields[i].number == number
          and any j in 0..enum.fields.size {
            enum.fields[j].number == number
              and result.numbering.numbers[j] == number
              and is_holder(history, base, signatures[j], number)
          })
    }
  }

  // A shipped value without aliases gets its number, whatever is written on it, unless that number
  // is reserved or another value has been renamed from its name.
  claim if succeeds and base is none {
    every i in 0..enum.fields.size {
      every number: Int {
        if is_due(history.holders, signatures[i], number)
            and not history.aliases.has(number)
            and (signatures[i].former_names.size > 0
              or not is_in_a_rename(signatures, signatures[i].name))
            and not is_covered(history.reserved.keys() + enum.reserved, number) {
          result.numbering.numbers[i] == number
        }
      }
    }
  }

  // Nor does it get a fresh one just because a release has reserved the one that's written.
  claim if succeeds {
    every i in 0..enum.fields.size {
      if enum.fields[i].number is some(written)
          and not history.aliases.has(written)
          and is_barred_by_release(enum, history, signatures[i], written) {
        history.holders.has(result.numbering.numbers[i])
      }
    }
  }

  // Two values have one number only if the enum allows aliases, and each has either shipped with
  // that number or is written with it.
  claim if succeeds {
    every i in 0..enum.fields.size {
      every j in 0..enum.fields.size {
        number = result.numbering.numbers[i]
        if i != j and result.numbering.numbers[j] == number {
          enum.allows_aliases
            and (enum.fields[i].number == number or has_had(history.holders, signatures[i], number))
        }
      }
    }
  }

  // A new number fits in an int32, and no value has one that the enum or a release reserves. In a
  // fix, only the base's reservations count against a number that the base gives to one of them.
  claim if succeeds {
    every number in result.numbering.numbers {
      (history.holders.has(number) or is_int32(number))
        and not is_reserved(enum, result, number)
        and (not is_covered(history.reserved.keys(), number)
          or any value in signatures { is_heir_in_base(base, history.holders, value, number) })
    }
  }

  // Nobody who reads only the new file can take a shipped or once reserved number for a free one.
  // A fix answers only for those of its base.
  claim if succeeds {
    every number: Int {
      past = base else history
      if past.holders.has(number) or is_covered(past.reserved.keys(), number) {
        result.numbering.numbers.has(number) or is_reserved(enum, result, number)
      }
    }
  }

  // The command is never the first to retire a shipped 0.
  claim if succeeds and base is none and history.holders.has(0) {
    result.numbering.numbers.has(0) or is_covered(enum.reserved + history.reserved.keys(), 0)
  }

  judged = value_matching.find_values(enum, signatures, history, base)
  matches = judged.map(each => each.choice.found)
  for index, found in matches {
    invariant every i in 0..index {
      if enum.fields[i].number is some(written)
          and not history.aliases.has(written)
          and is_barred_by_release(enum, history, signatures[i], written) {
        matches[i] is :kept(_)
      }
    }

    if found is :kept(_) { continue }
    value = enum.fields[index]
    reservations.check_not_barred(enum, history, base, judged[index].seen, value, signatures[index])
  }

  if not enum.allows_aliases { check_no_aliases(enum, matches) }
  blocked = enum.reserved + history.reserved.keys()
  shipped = Set.of(history.holders.keys())
  requests = plan.requests_for(enum, matches)
  numbers = allocation.allocate_values(requests, shipped, blocked, enum.allows_aliases) catch e {
    fail plan.no_number_left(enum.fields[e.index])
  }

  plan.finish(enum, history, base, matches, numbers)
}

// There's a match for each value.
fn check_no_aliases(enum: Enum, matches: [Match]) {
  claim if succeeds {
    every i in 0..matches.size {
      if matches[i] is :kept(_) {
        every j in 0..i { matches[j] != matches[i] }
      }
    }
  }

  var keepers = Map<Int, Size>()
  for index, found in matches {
    invariant every i in 0..index {
      if matches[i] is :kept(number) {
        keepers.has(number) and every j in 0..i { matches[j] != matches[i] }
      }
    }

    :kept(number) = found else continue
    if keepers.get(number) is some(earlier) {
      value = enum.fields[index]
      fail Problem {
        line: value.line,
        message: "{value.name} and {enum.fields[earlier].name} are aliases, so both would keep "
          + "{number}. Add `option allow_alias = true;` to {enum.name}, or delete one of them",
      }
    }

    keepers[number] = index
  }
}
