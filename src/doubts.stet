// Refuses a field whose name or marks could mean two things, where the wrong guess would cost a
// field its number. A mark is *pending* if it declares a rename that hasn't shipped yet.
import ./heirs { is_compatible, successor_of }
import ./history { Signature }
import ./matching { Match, Matcher }
import ./numbers { range_with }
import ./syntax { Field }
import ./terms { is_due, is_live }
import ./tokens { Problem }
import ./types { Kind }

// Returns the former names whose marks haven't shipped. One that has shipped says no more than its
// release does, and by now the former name may belong to another field.
pub fn pending_renames(matcher: Matcher, field: Field, signature: Signature) -> List<Text> {
  claim if matcher.is_clear(signature) { succeeds }
  claim if succeeds and matcher.is_clear(signature) { result == signature.former_names }
  claim if succeeds and (any number: Int { is_due(matcher.holders, signature, number) }) {
    result == signature.former_names
  }

  claim if succeeds {
    every name in result { signature.former_names.has(name) }
  }

  latest_of(matcher, signature.former_names).filter(former => {
    if live_holders(matcher, signature.name).any(holder => holder.former_names.has(former)) {
      return false
    }

    if live_holders(matcher, former).is_empty() {
      fail problem(
        field,
        "can't be renamed from {former}, which hasn't shipped or has been retired",
      )
    }

    true
  })
}

// Leaves out the marks that were already there when another of the names shipped.
fn latest_of(matcher: Matcher, names: [Text]) -> List<Text> {
  claim if names.size <= 1 { result == names }
  claim every name in result { names.has(name) }

  latest = names.filter(name => not names.any(later => always_had_mark(matcher, later, name)))

  // Fields that swapped names each shipped with the other's.
  if latest.is_empty() { names } else { latest }
}

fn always_had_mark(matcher: Matcher, name: Str, former: Str) -> Bool {
  holders = live_holders(matcher, name)
  not holders.is_empty() and holders.all(holder => holder.former_names.has(former))
}

// Returns the shipped fields of this name whose numbers no release has reserved.
fn live_holders(matcher: Matcher, name: Str) -> List<Signature> {
  claim result.is_empty()
    == every number: Int { not is_live(matcher.holders, matcher.retired, name, number) }

  matcher.numbers_of(name)
    .filter(number => range_with(matcher.retired, number) is none)
    .flat_map(number => matcher.holders[number].filter(holder => holder.name == name))
}

// A new mark asks for a number that the file also reserves.
pub fn check_rename_not_reserved(field: Field, pending: [Text], found: Match) {
  claim if found is not :reserved(_) or pending.is_empty() { succeeds }

  if found is :reserved(number) and not pending.is_empty() {
    fail problem(
      field,
      "is renamed, but its number {number} is reserved. Remove the reservation or the mark",
    )
  }
}

// After renames there and back, the releases don't show which name came last.
pub fn check_not_renamed_back(matcher: Matcher, field: Field, signature: Signature, found: Match) {
  claim if matcher.is_clear(signature) and matcher.is_clear_verdict(signature, found) { succeeds }

  if found is :kept(number)
      and signature.former_names.is_empty()
      and successor_of(signature.name, matcher.holders[number]) is some(other) {
    fail problem(
      field,
      "and {other} have each been renamed as {number}. "
        + "If this is that {matcher.kind.member}, mark it @renamed-from {other}. "
        + "If not, reserve {number}",
    )
  }
}

// A mark that has shipped can't declare a second rename, though the written number asks for one.
pub fn check_mark_not_spent(
  matcher: Matcher,
  field: Field,
  signature: Signature,
  pending: [Text],
  found: Match,
) {
  claim if pending == signature.former_names { succeeds }

  written = field.number else return
  if found != :kept(written)
      and pending.size < signature.former_names.size
      and matcher.judge(signature, signature.former_names, written) is :kept(_) {
    fail problem(
      field,
      "has a mark that has already shipped, which can't give it {written}. "
        + "Put its number back, or rename it to a name that hasn't been used",
    )
  }
}

// Two names on the written number may be a rename from before there were marks.
pub fn check_no_unmarked_rename(
  matcher: Matcher,
  field: Field,
  signature: Signature,
  found: Match,
) {
  claim if found is not :shared(_, _) { succeeds }

  if found is :shared(number, other)
      and field.number == number
      and is_compatible(signature, matcher.holders[number], matcher.type_rule)
      and range_with(matcher.reserved, number) is none
      and successor_of(signature.name, matcher.holders[number]) is none {
    fail problem(
      field,
      "and {other} have both shipped as {number}. "
        + "If they're one {matcher.kind.member}, mark it @renamed-from {other}. "
        + "If not, remove its number",
    )
  }
}

// A line that reads as it did before a rename may be that same field again, as after a revert. Its
// number is only taken for a mistake if another field has it too.
pub fn check_not_undone(matcher: Matcher, field: Field, signature: Signature, found: Match) {
  claim if matcher.is_clear(signature) and signature.former_names.size == 0 { succeeds }

  written = field.number else return
  holders = matcher.holders.get(written) else return
  successor = successor_of(signature.name, holders) else return
  is_as_shipped = holders.any(
    holder => holder.name == signature.name and holder.field_type == signature.field_type
  )
  if is_as_shipped
      and found != :kept(written)
      and matcher.written[written] == 1
      and range_with(matcher.retired, written) is none
      and range_with(matcher.reserved, written) is none {
    fail problem(
      field,
      "had {written} until it was renamed to {successor}. "
        + "If this is that {matcher.kind.member}, mark it @renamed-from {successor}. "
        + "If not, remove its number",
    )
  }
}

// A change of type can make a field fit a number that had its name only for a while.
pub fn check_not_retyped(matcher: Matcher, field: Field, verdicts: [Match], found: Match) {
  claim if fails {
    found is :kept(number)
      and any verdict in verdicts { verdict is :retyped(other) and other != number }
  }

  :kept(number) = found else return
  some(:retyped(other)) =
    verdicts.first_where(verdict => verdict is :retyped(each) and each != number) else return
  if field.number != number and successor_of(field.name, matcher.holders[number]) is not none {
    fail problem(
      field,
      "could be the field that shipped as {number} or as {other}. "
        + "If it's the first, write {number}. If not, reserve {number}",
    )
  }
}

// A mark may be left over from an earlier rename, or copied with its line. So if its name has stood
// for several fields, and the file points to another one, the written number has to confirm it.
pub fn check_rename_confirmed(
  matcher: Matcher,
  field: Field,
  signature: Signature,
  pending: [Text],
  found: Match,
) {
  claim if matcher.is_clear(signature)
      and matcher.has_new_marks(signature)
      and pending == signature.former_names
      and matcher.is_clear_verdict(signature, found) {
    succeeds
  }

  if pending.is_empty() { return }
  if found is :shared(number, other) {
    fail problem(
      field,
      "is renamed, but {number} has also shipped as {other}. "
        + "If they're one {matcher.kind.member}, mark it @renamed-from {other}. "
        + "If not, remove the mark",
    )
  }

  is_confirmed = match found {
    :kept(number) => field.number == number
    // After a first run, the field has a fresh number and this one is reserved.
    :retyped(number) => pending.size == 1
      and (field.number == number or range_with(matcher.reserved, number) is not none)
    else => false
  }

  live = matcher.candidates(signature, pending, Set())
    .filter(number => range_with(matcher.retired, number) is none)

  // The field that a mark was first written for may have another number by now, or none.
  rivals = live + pending.flat_map(name => matcher.numbers_marked(name))
  is_contested =
    rivals.any(number => number == field.number) or pending.any(name => matcher.names.has(name))
  if is_contested and not is_confirmed and rivals.any(number => number != rivals[0]) {
    fail problem(
      field,
      "could be the {matcher.kind.member} that shipped as any of {Set.of(rivals).keys().sorted()}. "
        + "Write its number, and mark it with just the last name that it shipped with. "
        + "If it's a new {matcher.kind.member}, remove its mark",
    )
  }
}

pub fn rivalry(kind: Kind, field: Field, rival: Str, number: Int) -> Problem {
  problem(
    field,
    "and {rival} can't both be the {kind.member} that shipped as {number}. "
      + "Mark just one of them with @renamed-from",
  )
}

pub fn several_numbers(field: Field, numbers: [Int]) -> Problem {
  problem(field, "has shipped as each of {numbers}. Write the number that it should keep")
}

fn problem(field: Field, rest: Str) -> Problem {
  Problem { line: field.line, message: "{field.name} {rest}" }
}
