// Matches an enum's values. Each is judged as a field is, against a history without its aliases.
import ./aliases { Aliases }
import ./choices { Choice, choose }
import ./doubts { pending_renames, rivalry }
import ./fix_matching { Settled }
import ./history { History, Signature }
import ./matching { Matcher }
import ./numbers { is_covered }
import ./syntax { Enum, Field }
import ./terms {
  has_had, has_shipped_as, is_due, is_due_in_base, is_forerunner, is_heir, is_heir_in_base,
  is_in_a_rename,
}

// `names` are those that the releases know the value by. `seen` has the holders of the numbers that
// the value may have, or is written with, but for its aliases.
pub data Judged { choice: Choice, names: List<Text>, seen: Map<Int, List<Signature>> }

// What's proved of the value at position `i`.
pub spec fn is_right(
  enum: Enum,
  signatures: [Signature],
  history: History,
  base: History?,
  i: Int,
  judged: Judged,
) -> Bool {
  0 <= i < signatures.size
    and i < enum.fields.size
    and (if judged.choice.found is :kept(number) {
      has_had(history.holders, signatures[i], number)
        and (is_heir_in_base(base, history.holders, signatures[i], number)
          or ((history.aliases.has(number)
              or is_heir(signatures[i], history.holders[number])
              or (base is not none and is_forerunner(signatures[i], history.holders[number])))
            and not is_covered(history.reserved.keys(), number)))
        and not is_covered(enum.reserved + enum.extensions, number)
    } else {
      true
    })
    and (every number: Int {
      if base is some(release)
          and is_due_in_base(enum, signatures, history.holders, release, i, number) {
        judged.choice.found == :kept(number)
      }
    })
    and (every number: Int {
      if base is none
          and is_due(history.holders, signatures[i], number)
          and not history.aliases.has(number)
          and (signatures[i].former_names.size > 0
            or not is_in_a_rename(signatures, signatures[i].name))
          and not is_covered(history.reserved.keys() + enum.reserved + enum.extensions, number) {
        judged.choice.found == :kept(number)
      }
    })
    and (if enum.fields[i].number is some(written)
        and history.holders.has(written)
        and not history.aliases.has(written) {
          judged.seen.has(written) and judged.seen[written] == history.holders[written]
        } else {
          true
        })
}

// Returns a match for each of the enum's values, whose signatures are given. Aliases may keep one
// number.
pub fn find_values(
  enum: Enum,
  signatures: [Signature],
  history: History,
  base: History?,
) -> List<Judged> {
  require signatures.size == enum.fields.size, enum.kind is :enum
  proved require if base is some(release) { history.includes(release) }
  claim if succeeds { result.size == signatures.size }
  claim if succeeds {
    every i in 0..result.size { is_right(enum, signatures, history, base, i, result[i]) }
  }

  matcher = Matcher(enum, history, base)
  aliases = Aliases(history, signatures)
  settled = fix_matching.settle(matcher, enum, signatures, base, aliases)

  // A renamed value takes its numbers from its old names, but not from its aliases.
  var renamed = Set<(Int, Text)>()
  for index, signature in signatures {
    invariant if base is none {
      every key in renamed {
        any name: Text {
          is_in_a_rename(signatures, name) and has_shipped_as(history.holders, name, key.0)
        }
      }
    }

    if settled[index] is some(each) {
      renamed.extend(
        as_judged(matcher, aliases, enum.fields[index], each, each.renamed_numbers).owned_names()
      )
    } else if not signature.former_names.is_empty() {
      renamed.extend(
        judge_value(matcher, aliases, enum.fields[index], signature, Set()).owned_names()
      )
    }
  }

  var all_judged = List<Judged>(), owners = Map<(Int, Text), Text>()
  for index, signature in signatures {
    invariant all_judged.size == index
    invariant every i in 0..index { is_right(enum, signatures, history, base, i, all_judged[i]) }

    value = enum.fields[index]
    judged = if settled[index] is some(each) {
      as_judged(matcher, aliases, value, each, each.choice().owned)
    } else {
      judge_value(matcher, aliases, value, signature, renamed)
    }

    for number in judged.choice.owned {
      if judged.names.filter_map(name => owners.get((number, name))).first() is some(rival) {
        fail rivalry(:enum, value, rival, number)
      }
    }

    for key in judged.owned_names() { owners[key] = value.name }
    all_judged.push(judged)
  }

  all_judged
}

// Pairs each number that has shipped as the value with the names that it had there.
fn Judged.owned_names(self) -> List<(Int, Text)> {
  claim every key in result { @choice.owned.has(key.0) }

  @choice.owned.flat_map(number => @seen[number].map(holder => (number, holder.name)))
}

// Takes a value that a fix's base has settled, and the numbers that it should count as owning.
fn as_judged(
  matcher: Matcher,
  aliases: Aliases,
  value: Field,
  settled: Settled,
  owned: [Int],
) -> Judged {
  claim result.choice.found == settled.found
  claim if value.number is some(written)
      and matcher.holders.has(written)
      and not aliases.has(written) {
    result.seen.has(written) and result.seen[written] == matcher.holders[written]
  }

  names: List<Text> = [settled.name]
  var numbers = copy owned
  if value.number is some(written) and matcher.holders.has(written) { numbers.push(written) }
  seen =
    Map.of(numbers, number => (number, aliases.leave_out(names, number, matcher.holders[number])))
  Judged { choice: Choice { found: settled.found, owned }, names, seen }
}

fn judge_value(
  matcher: Matcher,
  aliases: Aliases,
  value: Field,
  signature: Signature,
  renamed: Set<(Int, Text)>,
) -> Judged {
  claim if succeeds {
    every number in result.choice.owned { has_had(matcher.holders, signature, number) }
  }

  claim if succeeds and result.choice.found is :kept(number) {
    has_had(matcher.holders, signature, number)
      and (aliases.has(number) or is_heir(signature, matcher.holders[number]))
      and not is_covered(matcher.retired, number)
      and not is_covered(matcher.reserved, number)
  }

  claim if succeeds {
    every number: Int {
      if matcher.owes(signature, Set(), number)
          and not aliases.has(number)
          and (signature.former_names.size > 0 or not renamed.has((number, signature.name))) {
        result.choice.found == :kept(number)
      }
    }
  }

  claim if succeeds
      and value.number is some(written)
      and matcher.holders.has(written)
      and not aliases.has(written) {
    result.seen.has(written) and result.seen[written] == matcher.holders[written]
  }

  pending = pending_renames(matcher, value, signature)
  names: List<Text> = if pending.is_empty() { [signature.name] } else { pending }
  var numbers =
    ([signature.name] + signature.former_names).flat_map(name => matcher.numbers_of(name))
  if value.number is some(written) and matcher.holders.has(written) { numbers.push(written) }

  var seen = Map<Int, List<Signature>>()
  for at, number in numbers {
    invariant every done in numbers[..at] { seen.has(done) }
    invariant every other: Int {
      if seen.has(other) {
        matcher.holders.has(other)
          and (aliases.has(other) or seen[other] == matcher.holders[other])
          and every holder in seen[other] { matcher.holders[other].has(holder) }
      }
    }

    seen[number] = aliases.leave_out(names, number, matcher.holders[number])
  }

  renamed_away = Set.of(numbers.filter(number => renamed.has((number, signature.name))))
  own_matcher = matcher.with_holders(seen)
  prove every number: Int {
    if is_due(matcher.holders, signature, number) and not aliases.has(number) {
      numbers.has(number) and seen.has(number) and seen[number] == matcher.holders[number]
    }
  }

  prove every name: Text, number: Int {
    if has_shipped_as(seen, name, number) { has_shipped_as(matcher.holders, name, number) }
  }

  prove every number: Int {
    if is_due(matcher.holders, signature, number) and not aliases.has(number) {
      is_due(seen, signature, number)
    }
  }

  choice = choose(own_matcher, value, signature, renamed_away)
  Judged { choice, names, seen }
}
