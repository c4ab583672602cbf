// Decides which shipped number, if any, each field of an edited message keeps.
import ./aliases { no_aliases }
import ./choices { choose }
import ./doubts { rivalry }
import ./fix_matching { Settled, allows_in_fix }
import ./history { History, Signature }
import ./matching { Match, Matcher }
import ./numbers { is_covered }
import ./syntax { Field, Message }
import ./terms {
  has_base_fields, has_shipped_as, has_type_of, is_clear_edit, is_due_in_base, is_forerunner,
  is_heir, is_heir_in_base, is_in_a_rename, is_owed,
}

// Returns a match for each of the message's fields, whose signatures are given.
pub fn find_fields(
  message: Message,
  signatures: [Signature],
  history: History,
  base: History?,
) -> List<Match> {
  require signatures.size == message.fields.size, message.kind is :message
  proved require if base is some(release) { history.includes(release) }
  claim if base is none and is_clear_edit(message, signatures, history) { succeeds }
  claim if base is some(release) and has_base_fields(message, signatures, release) {
    succeeds and every i in 0..result.size {
      result[i] is :kept(number) and message.fields[i].number == number
    }
  }

  claim if succeeds { result.size == signatures.size }
  claim if succeeds {
    every i in 0..result.size {
      if result[i] is :kept(number) {
        history.holders.has(number)
          and (is_heir_in_base(base, history.holders, signatures[i], number)
            or ((is_heir(signatures[i], history.holders[number])
                or (base is not none and is_forerunner(signatures[i], history.holders[number])))
              and not is_covered(history.reserved.keys(), number)))
          and (base is none or has_type_of(signatures[i], history.holders[number]))
          and not is_covered(message.reserved + message.extensions, number)
          and every j in 0..i { result[j] != result[i] }
      }
    }
  }

  claim if succeeds and base is some(release) {
    every i in 0..result.size {
      every number: Int {
        if is_due_in_base(message, signatures, history.holders, release, i, number) {
          result[i] == :kept(number)
        }
      }
    }
  }

  claim if succeeds and base is none {
    every i in 0..result.size {
      every number: Int {
        if is_owed(message, signatures, history, signatures[i], number) {
          result[i] == :kept(number)
        }
      }
    }
  }

  matcher = Matcher(message, history, base)
  settled = fix_matching.settle(matcher, message, signatures, base, no_aliases)
  renamed = renamed_numbers(matcher, message.fields, signatures, settled)
  var matches = List<Match>(), owners = Map<Int, Text>()
  for index, signature in signatures {
    invariant matches.size == index
    invariant every i in 0..index {
      if matches[i] is :kept(number) {
        (matcher.allows(signatures[i], number)
            or allows_in_fix(matcher, base, no_aliases, signatures[i], number))
          and owners.has(number)
          and every j in 0..i { matches[j] != matches[i] }
      }
    }

    // What's claimed of a fix comes from `settle`, whose answers are left as they are.
    invariant every i in 0..index {
      if settled[i] is some(each) { matches[i] == each.found }
    }

    invariant if base is some(release) and has_base_fields(message, signatures, release) {
      every number: Int {
        if owners.has(number) {
          any i in 0..index { message.fields[i].number == number }
        }
      }
    }

    invariant if base is none and is_clear_edit(message, signatures, history) {
      every number: Int {
        if owners.has(number) {
          any i in 0..index {
            matcher.is_live(signatures[i], number)
              and renamed.has(number) == (signatures[i].former_names.size > 0)
          }
        }
      }
    }

    invariant every i in 0..index {
      every number: Int {
        if base is none and is_owed(message, signatures, history, signatures[i], number) {
          matches[i] == :kept(number)
        }
      }
    }

    field = message.fields[index]
    choice = settled[index]?.choice() else choose(matcher, field, signature, renamed)
    prove if base is none and is_clear_edit(message, signatures, history) {
      every number in choice.owned { not owners.has(number) }
    } by {
      terms.rivals_differ_in_marks(message, signatures, history, index)
    }

    for number in choice.owned {
      if owners.get(number) is some(rival) { fail rivalry(message.kind, field, rival, number) }
    }

    prove if choice.found is :kept(number) { not owners.has(number) }
    spec earlier = owners
    for at, number in choice.owned {
      invariant every other: Int {
        owners.has(other) == (earlier.has(other) or choice.owned[..at].has(other))
      }

      owners[number] = field.name
    }

    matches.push(choice.found)
  }

  matches
}

// A renamed field takes its numbers with it, so a field that now has its old name is a new one.
fn renamed_numbers(
  matcher: Matcher,
  fields: [Field],
  signatures: [Signature],
  settled: [Settled?],
) -> Set<Int> {
  proved require settled.size == signatures.size
  claim if (every signature in signatures {
    matcher.is_clear(signature) and matcher.has_new_marks(signature)
  }) or (every each in settled { each is not none }) {
    succeeds
  }

  claim if succeeds and (every each in settled { each is none }) {
    every number in result {
      any name: Text {
        is_in_a_rename(signatures, name) and has_shipped_as(matcher.holders, name, number)
      }
    }
  }

  claim if succeeds and (every each in settled { each is none }) {
    every signature in signatures { has_renamed(matcher, result, signature) }
  }

  var renamed = Set<Int>()
  for index, signature in signatures {
    invariant if (every each in settled { each is none }) {
      (every done in signatures[..index] { has_renamed(matcher, renamed, done) })
        and every number in renamed {
          any name: Text {
            is_in_a_rename(signatures, name) and has_shipped_as(matcher.holders, name, number)
          }
        }
    }

    if settled[index] is some(each) {
      renamed.extend(each.renamed_numbers)
    } else if not signature.former_names.is_empty() {
      renamed.extend(choose(matcher, fields[index], signature, Set()).owned)
    }
  }

  renamed
}

// Whether `renamed` has the field's number, if the field is clear and has a mark.
spec fn has_renamed(matcher: Matcher, renamed: Set<Int>, field: Signature) -> Bool {
  every number: Int {
    if matcher.is_clear(field) and field.former_names.size > 0 and matcher.is_live(field, number) {
      renamed.has(number)
    }
  }
}
