// Decides which shipped number, if any, each field of an edited message keeps.
import ./history { History, Signature }
import ./numbers { Range, is_covered, range_with }
import ./syntax { Field, Message }
import ./tokens { Problem }
import ./types { is_readable }

// Every case but `kept` says why the field needs a number that has never shipped.
pub type Match =
  | kept(Int)
  | reserved(Int)  // Only a reservation in the edited file stands in the way.
  | retyped(Int)
  | shared(Int, other: Text)  // The number has shipped as another field too.
  | retired(Int)              // A release has reserved the number.
  | new

// Of several reasons, the one with the lowest rank is the one to tell.
table rank(found: Match) -> Int {
  :kept(_)      => 0
  :reserved(_)  => 1
  :retyped(_)   => 2
  :shared(_, _) => 3
  :retired(_)   => 4
  :new          => 5
}

type Matcher {
  holders: read Map<Int, List<Signature>>,
  numbers_by_name: Map<Text, List<Int>>,
  retired: List<Range>,
  reserved: List<Range>,
  written: Set<Int>,
}

// `owned` are the numbers that have shipped as this field, even if it can't keep them.
data Choice { found: Match, owned: List<Int> }

// Whether `names` has the field's name, and each name that it or those were declared to have had.
spec fn has_all_names(names: [Text], field: Signature, holders: [Signature]) -> Bool {
  names.has(field.name)
    and (every former in field.former_names { names.has(former) })
    and (every holder in holders {
      if names.has(holder.name) {
        every former in holder.former_names { names.has(former) }
      }
    })
}

// Whether a chain of declared renames leads from `name` to the field. That's so just when no list
// that has all of the field's names can do without it.
spec fn was_named(field: Signature, name: Text, holders: [Signature]) -> Bool {
  every names: List<Text> {
    if has_all_names(names, field, holders) { names.has(name) }
  }
}

// Whether all that shipped with a number are this same field, and can read its present type.
pub spec fn is_heir(field: Signature, holders: [Signature]) -> Bool {
  every holder in holders {
    was_named(field, holder.name, holders) and is_readable(field.field_type, holder.field_type)
  }
}

spec fn Matcher.allows(self, field: Signature, number: Int) -> Bool {
  @holders.has(number)
    and is_heir(field, @holders[number])
    and not is_covered(@retired, number)
    and not is_covered(@reserved, number)
}

// Returns a match for each of the message's fields, whose signatures are given.
pub fn find(message: Message, signatures: [Signature], history: History) -> List<Match> {
  require signatures.size == message.fields.size
  claim if succeeds { result.size == signatures.size }
  claim if succeeds {
    every i in 0..result.size {
      if result[i] is :kept(number) {
        history.holders.has(number)
          and is_heir(signatures[i], history.holders[number])
          and not is_covered(history.reserved.keys(), number)
          and not is_covered(message.reserved + message.extensions, number)
          and every j in 0..i { result[j] != result[i] }
      }
    }
  }

  matcher = Matcher {
    holders: history.holders,
    numbers_by_name: numbers_by_name(history),
    retired: history.reserved.keys(),
    reserved: message.reserved + message.extensions,
    written: Set.of(message.fields.filter_map(field => field.number)),
  }

  // A renamed field takes its numbers with it, so a field that now has its old name is a new one.
  var renamed = Set<Int>()
  for index, signature in signatures {
    if signature.former_names.is_empty() { continue }
    renamed.extend(matcher.choose(message.fields[index], signature, Set()).owned)
  }

  var matches = List<Match>(), owners = Map<Int, Text>()
  for index, signature in signatures {
    invariant matches.size == index
    invariant every i in 0..index {
      if matches[i] is :kept(number) {
        matcher.allows(signatures[i], number)
          and owners.has(number)
          and every j in 0..i { matches[j] != matches[i] }
      }
    }

    field = message.fields[index]
    choice = matcher.choose(field, signature, renamed)
    for number in choice.owned {
      if owners.get(number) is some(rival) {
        fail problem(
          field,
          "and {rival} can't both be the field that shipped as {number}. "
            + "Mark just one of them with @renamed-from",
        )
      }
    }

    prove if choice.found is :kept(number) { not owners.has(number) }
    spec earlier = owners
    for at, number in choice.owned {
      invariant every other: Int {
        owners.has(other) == (earlier.has(other) or choice.owned[..at].has(other))
      }

      owners[number] = field.name
    }

    matches.push(choice.found)
  }

  matches
}

fn problem(field: Field, rest: Str) -> Problem {
  Problem { line: field.line, message: "{field.name} {rest}" }
}

fn numbers_by_name(history: History) -> Map<Text, List<Int>> {
  var numbers = Map<Text, List<Int>>()
  for number, holders in history.holders {
    for holder in holders { numbers.get_or_insert(holder.name, []).push_unique(number) }
  }

  numbers
}

// `renamed` are the numbers that a field without a mark can't have.
fn Matcher.choose(self, field: Field, signature: Signature, renamed: Set<Int>) -> Choice {
  claim if succeeds and result.found is :kept(number) {
    @allows(signature, number) and result.owned.has(number)
  }

  pending = @pending_renames(field, signature)
  var numbers = if pending.is_empty() {
    @numbers_of(signature.name)
  } else {
    pending.flat_map(name => @numbers_of(name))
  }

  if signature.former_names.is_empty() { numbers.retain(number => not renamed.has(number)) }
  numbers.sort()
  numbers.dedup()

  verdicts = numbers.map(number => @judge(signature, pending, number))
  keepable = verdicts.filter_map(verdict => if verdict is :kept(number) { number } else { none })
  found = if field.number is some(written) and keepable.has(written) {
    Match.kept(written)
  } else if keepable.size > 1 {
    fail problem(field, "has shipped as each of {keepable}. Write the number that it should keep")
  } else {
    verdicts.min_by(rank) else :new
  }

  @check_intent(field, signature, pending, found)
  var owned = verdicts.filter_map(
    verdict => if verdict is :kept(number) | :reserved(number) | :retyped(number) {
      number
    } else {
      none
    }
  )

  // A name may have stood for several fields. Once one is found, the rest are where they're
  // written.
  if found is :kept(kept) {
    owned.retain(number => number == kept or not @written.has(number))
  }

  Choice { found, owned }
}

fn Matcher.numbers_of(self, name: Str) -> List<Int> { @numbers_by_name.get(name) else [] }

// Returns the shipped fields of this name whose numbers no release has reserved.
fn Matcher.live_holders(self, name: Str) -> List<Signature> {
  @numbers_of(name)
    .filter(number => range_with(@retired, number) is none)
    .flat_map(number => @holders[number].filter(holder => holder.name == name))
}

// Returns the former names whose marks haven't shipped. One that has shipped says no more than its
// release does, and by now the former name may belong to another field.
fn Matcher.pending_renames(self, field: Field, signature: Signature) -> List<Text> {
  claim if succeeds {
    every name in result { signature.former_names.has(name) }
  }

  signature.former_names.filter(former => {
    if @live_holders(signature.name).any(holder => holder.former_names.has(former)) { return false }
    if @live_holders(former).is_empty() {
      fail problem(
        field,
        "can't be renamed from {former}, which hasn't shipped or has been retired",
      )
    }

    true
  })
}

// A field may keep a number only if it's the same field as all that have ever had it.
fn Matcher.judge(self, signature: Signature, renamed_from: [Text], number: Int) -> Match {
  proved require every name in renamed_from { signature.former_names.has(name) }
  claim if result is :kept(kept) { kept == number and @allows(signature, number) }

  holders = @holders.get(number) else return :new
  if range_with(@retired, number) is not none { return :retired(number) }
  names = lineage(signature, renamed_from, holders)
  if holders.first_where(holder => not names.has(holder.name)) is some(other) {
    return :shared(number, other.name)
  }

  if not is_readable_by_all(signature, holders) { return :retyped(number) }
  if range_with(@reserved, number) is none { :kept(number) } else { :reserved(number) }
}

fn is_readable_by_all(signature: Signature, holders: [Signature]) -> Bool {
  holders.all(holder => is_readable(signature.field_type, holder.field_type))
}

// Returns a field's names, back through the renames that shipped with one number.
fn lineage(signature: Signature, renamed_from: [Text], holders: [Signature]) -> List<Text> {
  proved require every name in renamed_from { signature.former_names.has(name) }
  claim every name in result { was_named(signature, name, holders) }

  var names = copy renamed_from, at: Size = 0
  names.push_unique(signature.name)
  while at < names.size {
    invariant every name in names { was_named(signature, name, holders) }

    for holder in holders {
      invariant at < names.size and every name in names { was_named(signature, name, holders) }

      if holder.name != names[at] { continue }
      for former in holder.former_names {
        invariant at < names.size and every name in names { was_named(signature, name, holders) }

        names.push_unique(former)
      }
    }

    at += 1
  }

  names
}

// Refuses where the file could mean two things, and the wrong guess would cost a field its number.
fn Matcher.check_intent(self, field: Field, signature: Signature, pending: [Text], found: Match) {
  if found is :reserved(number) and not pending.is_empty() {
    fail problem(
      field,
      "is renamed, but its number {number} is reserved. Remove the reservation or the mark",
    )
  }

  // After renames there and back, the releases don't show which name came last.
  if found is :kept(number)
      and signature.former_names.is_empty()
      and successor_of(signature.name, @holders[number]) is some(other) {
    fail problem(
      field,
      "and {other} have each been renamed as {number}. "
        + "If this is that field, mark it @renamed-from {other}. If not, reserve {number}",
    )
  }

  written = field.number else return
  holders = @holders.get(written) else return
  if found == :kept(written) { return }
  if @judge(signature, signature.former_names, written) is :kept(_)
      and pending.size < signature.former_names.size {
    fail problem(
      field,
      "has a mark that has already shipped, which can't give it {written}. "
        + "Put its number back, or rename it to a name that hasn't been used",
    )
  }

  // These releases may be from before there were marks.
  if found is :shared(number, other)
      and number == written
      and is_readable_by_all(signature, holders)
      and range_with(@reserved, number) is none
      and successor_of(signature.name, holders) is none {
    fail problem(
      field,
      "and {other} have both shipped as {number}. "
        + "If they're one field, mark it @renamed-from {other}. If not, remove its number",
    )
  }
}

// Returns the name that a release renamed this one to.
fn successor_of(name: Str, holders: [Signature]) -> Text? {
  holders.first_where(holder => holder.name != name and holder.former_names.has(name))?.name
}
