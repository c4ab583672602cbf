// Works out which reservations an edited message or enum lacks, and refuses those that would do
// harm.
import ./heirs { is_compatible, lineage, type_rule_for }
import ./history { History, Signature }
import ./matching { Match }
import ./numbers { Range, gaps, is_covered, max_number, range_with }
import ./rewrite { Reservation }
import ./syntax { Field, Message }
import ./terms { has_type_of, is_heir }
import ./tokens { Problem }
import ./types { Kind }

pub spec fn is_reserved_by(reservations: [Reservation], number: Int) -> Bool {
  any each in reservations { each.range.first <= number <= each.range.last }
}

// Returns reservations for what a release reserved, and for each shipped number that no field has
// any more. A number in an extension range needs none, and the compiler would reject one.
pub fn missing(message: Message, history: History, in_use: Set<Int>) -> List<Reservation> {
  claim every number: Int {
    is_reserved_by(result, number)
      == (not is_covered(message.reserved + message.extensions, number)
        and (is_covered(history.reserved.keys(), number)
          or (history.holders.has(number) and not in_use.has(number))))
  }

  var covered = message.reserved + message.extensions
  var reservations = List<Reservation>()
  retired = history.reserved.keys()
  for index, range in retired {
    invariant every number: Int {
      is_reserved_by(reservations, number)
        == (not is_covered(message.reserved + message.extensions, number)
          and is_covered(retired[..index], number))
    }

    reservations.append(gaps(range, covered)
      .map(gap => Reservation { range: gap, note: "reserved in a release" }))
    covered.push(range)
  }

  spec restored = reservations
  for number, holders in history.holders {
    invariant every other: Int {
      is_reserved_by(reservations, other)
        == (is_reserved_by(restored, other)
          or (history.holders.has(other)
            and not _rest.has(other)
            and not in_use.has(other)
            and not is_covered(covered, other)))
    }

    if in_use.has(number) or range_with(covered, number) is not none { continue }
    var names = List<Text>()
    for holder in holders { names.push_unique(holder.name) }
    range = Range { first: number, last: number }
    reservations.push(Reservation { range, note: "was {names.join(", ")}" })
  }

  reservations.sorted_by(reservation => reservation.range.first)
}

// Whether the message newly gives a shipped or once reserved number to extensions.
pub spec fn is_lost_to_extensions(message: Message, history: History, number: Int) -> Bool {
  is_covered(message.extensions, number)
    and not is_covered(history.extensions.keys(), number)
    and (history.holders.has(number) or is_covered(history.reserved.keys(), number))
}

// An extension range that grew over a shipped or reserved number would hand it to another field.
pub fn check_extensions(message: Message, history: History) {
  claim fails == any number: Int { is_lost_to_extensions(message, history, number) }

  shipped_ranges = history.extensions.keys()
  for declared in message.extensions {
    if gaps(declared, shipped_ranges).first_where(gap => is_taken(history, gap)) is some(range) {
      fail Problem {
        line: message.line,
        message: "{message.name} gives {range.text(max_number)} to extensions, but a release has used or reserved "
          + "a number there",
      }
    }
  }
}

fn is_taken(history: History, range: Range) -> Bool {
  claim result == any number: Int {
    range.has(number)
      and (history.holders.has(number) or is_covered(history.reserved.keys(), number))
  }

  prove every other in history.reserved {
    is_covered(history.reserved.keys(), other.first)
      and (not other.has(range.first) or is_covered(history.reserved.keys(), range.first))
  }

  history.holders.any((number, _) => range.has(number))
    or history.reserved.any(other => range.has(other.first) or other.has(range.first))
}

// Takes a field that's about to get a fresh number. A fix that was run without --fix-of reserves
// the numbers of later fields, so a release's reservation doesn't show that a field was given up.
// `seen` has the history's holders, though a value is judged without its aliases.
pub fn check_not_barred(
  message: Message,
  history: History,
  base: History?,
  seen: Map<Int, List<Signature>>,
  field: Field,
  signature: Signature,
) {
  claim fails
    == (field.number is some(written)
      and seen.has(written)
      and is_heir(signature, seen[written])
      and is_covered(history.reserved.keys(), written)
      and not is_covered(message.reserved + message.extensions, written)
      and (base is none or message.kind is :enum or has_type_of(signature, seen[written])))

  number = field.number else return
  holders = seen.get(number) else return
  names = lineage(signature, signature.former_names, holders)
  if holders.all(holder => names.has(holder.name))
      and is_compatible(signature, holders, type_rule_for(message.kind, base))
      and range_with(history.reserved.keys(), number) is not none
      and range_with(message.reserved + message.extensions, number) is none {
    fail Problem {
      line: field.line,
      message: "{field.name} has shipped as {number}, but a release has reserved {number}. "
        + "To give it a fresh number, remove its number. "
        + "If the reservation is a mistake, take it out of that release",
    }
  }
}

// Whether a number has shipped as required, and neither the message nor a release sets it aside.
pub spec fn is_still_required(message: Message, history: History, number: Int) -> Bool {
  history.required.has(number)
    and not is_covered(message.reserved + message.extensions + history.reserved.keys(), number)
}

// Refuses to retire a number that has to stay in use, unless it has been set aside by hand. There's
// a match for each field or value.
pub fn check_not_retired(
  message: Message,
  history: History,
  base: History?,
  matches: [Match],
  in_use: Set<Int>,
) {
  claim if base is some(release) {
    fails == any number: Int {
      release.holders.has(number)
        and not in_use.has(number)
        and not is_covered(message.reserved + message.extensions, number)
    }
  }

  claim if base is none and message.kind is :message {
    fails == any number: Int {
      is_still_required(message, history, number) and not in_use.has(number)
    }
  }

  claim if base is none and message.kind is :enum {
    fails
      == (history.holders.has(0)
        and not in_use.has(0)
        and not is_covered(message.reserved + message.extensions + history.reserved.keys(), 0))
  }

  needed = needed_numbers(message.kind, history, base)
  set_aside = message.reserved + message.extensions + needed.retired
  number = needed.numbers
      .filter(each => not in_use.has(each) and range_with(set_aside, each) is none)
      .min()
    else return

  fail retirement(message, base else history, matches, number, needed.why)
}

// The numbers that have to stay in use, but for those that a release has already `retired`.
data Needed { numbers: List<Int>, retired: List<Range> = [], why: Text }

fn needed_numbers(kind: Kind, history: History, base: History?) -> Needed {
  if base is some(release) {
    return Needed {
      numbers: release.holders.keys(),
      why: "a fix can't do, as the main line may still use it",
    }
  }

  retired = history.reserved.keys()
  match kind {
    :message => Needed {
      numbers: history.required.keys(),
      retired,
      why: "has shipped as required, so old cars would reject every such message",
    }
    :enum => Needed {
      numbers: if history.holders.has(0) { [0] } else { [] },
      retired,
      why: "cars take a missing value for",
    }
  }
}

fn retirement(
  message: Message,
  history: History,
  matches: [Match],
  number: Int,
  why: Str,
) -> Problem {
  var names = history.holders[number].map(holder => holder.name), line = message.line
  if matches.find(:retyped(number)) is some(index) {
    names.push(message.fields[index].name)
    line = message.fields[index].line
  }

  kept = if message.kind is :message { "the field and its type" } else { "the value" }
  Problem {
    line,
    message: "{message.name} would retire {number} ({Set.of(names).keys().join(", ")}), which "
      + "{why}. Keep {kept}, and mark any rename. To override this, reserve {number} by hand",
  }
}
