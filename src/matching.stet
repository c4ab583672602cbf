// Decides which shipped number, if any, one field or value keeps.
import ./heirs { TypeRule, is_compatible, lineage, successor_of, type_rule_for }
import ./history { History, Signature }
import ./history_index { indexes_names, numbers_by_mark, numbers_by_name }
import ./numbers { Range, is_covered, range_with }
import ./syntax { Field, Message }
import ./terms {
  can_keep, has_shipped_as, has_type_of, is_clear, is_due, is_heir, is_live, shipped_name,
}
import ./tokens { Problem }
import ./types { Kind }

// Every case but `kept` says why the field needs a number that has never shipped.
pub type Match =
  | kept(Int)
  | reserved(Int)  // Only a reservation in the edited file stands in the way.
  | retyped(Int)
  | shared(Int, other: Text)  // The number has shipped as another field too.
  | retired(Int)              // A release has reserved the number.
  | new

// Of several reasons, the one with the lowest rank is the one to tell.
table rank(found: Match) -> Int {
  :kept(_)      => 0
  :reserved(_)  => 1
  :retyped(_)   => 2
  :shared(_, _) => 3
  :retired(_)   => 4
  :new          => 5
}

// Each value of an enum gets a matcher with holders of its own, and shares the rest.
pub type Matcher {
  pub readonly kind: Kind,
  pub readonly type_rule: TypeRule,
  pub readonly holders: read Map<Int, List<Signature>>,
  numbers_by_name: Map<Text, List<Int>>,
  pub readonly numbers_by_mark: Frozen<Map<Text, List<Int>>>,
  pub readonly retired: List<Range>,
  pub readonly reserved: List<Range>,
  // How many fields each number is written on.
  pub readonly written: Frozen<Map<Int, Int>>,
  // The numbers that are written on a field with a name or a mark that they've shipped with.
  pub readonly held: Frozen<Set<Int>>,
  pub readonly names: Frozen<Set<Text>>,
}
  claim indexes_names(@numbers_by_name, @holders)

pub fn Matcher.new(message: Message, history: History, base: History?) -> Matcher {
  Matcher {
    kind: message.kind,
    type_rule: type_rule_for(message.kind, base),
    holders: history.holders,
    numbers_by_name: numbers_by_name(history.holders),
    numbers_by_mark: Frozen.of(numbers_by_mark(history)),
    retired: history.reserved.keys(),
    reserved: message.reserved + message.extensions,
    written: Frozen.of(count_written(message.fields)),
    held: Frozen.of(held_numbers(message.fields, history)),
    names: Frozen.of(Set.of(message.fields.map(field => field.name))),
  }
}

// Returns a matcher that knows only these of the holders.
pub fn Matcher.with_holders(self, holders: Map<Int, List<Signature>>) -> Matcher {
  Matcher { ..self, holders, numbers_by_name: numbers_by_name(holders) }
}

// `owned` are the numbers that have shipped as this field, even if it can't keep them.
pub data Choice { found: Match, owned: List<Int> }

pub spec fn Matcher.allows(self, field: Signature, number: Int) -> Bool {
  @holders.has(number)
    and is_heir(field, @holders[number])
    and (@type_rule is :any_readable or has_type_of(field, @holders[number]))
    and not is_covered(@retired, number)
    and not is_covered(@reserved, number)
}

// `is_due` and `is_clear` take any readable type as good enough to keep a number. So these two hold
// only under that rule, and what a fix's field is owed is claimed by `is_due_in_base`.
pub spec fn Matcher.owes(self, field: Signature, renamed: Set<Int>, number: Int) -> Bool {
  @type_rule is :any_readable
    and is_due(@holders, field, number)
    and (field.former_names.size > 0 or not renamed.has(number))
    and not is_covered(@retired, number)
    and not is_covered(@reserved, number)
}

pub spec fn Matcher.is_clear(self, field: Signature) -> Bool {
  @type_rule is :any_readable and is_clear(@holders, @retired, @reserved, field)
}

pub spec fn Matcher.has_new_marks(self, field: Signature) -> Bool {
  every former in field.former_names { not @numbers_by_mark.has(former) }
}

pub spec fn Matcher.is_live(self, field: Signature, number: Int) -> Bool {
  is_live(@holders, @retired, shipped_name(field), number)
}

// What can be found of a clear field.
spec fn Matcher.is_clear_verdict(self, field: Signature, found: Match) -> Bool {
  match found {
    :kept(number) => @is_live(field, number)
    :retyped(number) | :reserved(number) => @is_live(field, number)
      and not can_keep(@holders, @retired, @reserved, field, number)
      and (found is :retyped(_) or field.former_names.size == 0)
    :shared(_, _) => false
    :retired(_) | :new => true
  }
}

fn count_written(fields: [Field]) -> Map<Int, Int> {
  var counts = Map<Int, Int>()
  for number in fields.filter_map(field => field.number) { counts.increment(number) }
  counts
}

fn held_numbers(fields: [Field], history: History) -> Set<Int> {
  var held = Set<Int>()
  for field in fields {
    number = field.number else continue
    holders = history.holders.get(number) else continue
    if holders.any(
      holder => holder.name == field.name or field.marks.former_names.has(holder.name)
    ) {
      held.add(number)
    }
  }

  held
}

fn problem(field: Field, rest: Str) -> Problem {
  Problem { line: field.line, message: "{field.name} {rest}" }
}

pub fn rivalry(kind: Kind, field: Field, rival: Str, number: Int) -> Problem {
  problem(
    field,
    "and {rival} can't both be the {kind.member} that shipped as {number}. "
      + "Mark just one of them with @renamed-from",
  )
}

// `renamed` are the numbers that a field without a mark can't have.
pub fn Matcher.choose(self, field: Field, signature: Signature, renamed: Set<Int>) -> Choice {
  claim if succeeds {
    every number: Int {
      if @owes(signature, renamed, number) { result.found == :kept(number) }
    }
  }

  claim if succeeds {
    every number in result.owned {
      has_shipped_as(@holders, signature.name, number)
        or any former in signature.former_names { has_shipped_as(@holders, former, number) }
    }
  }

  claim if succeeds and result.found is :kept(number) {
    @allows(signature, number) and result.owned.has(number)
  }

  claim if @is_clear(signature) and @has_new_marks(signature) { succeeds }
  claim if succeeds and @is_clear(signature) {
    every number: Int {
      result.owned.has(number)
        == (@is_live(signature, number)
          and (signature.former_names.size > 0 or not renamed.has(number)))
    }
  }

  claim if succeeds and @is_clear(signature) {
    every number in result.owned {
      if can_keep(@holders, @retired, @reserved, signature, number) {
        result.found == :kept(number)
      }
    }
  }

  pending = @pending_renames(field, signature)
  judged = @verdicts(signature, pending, renamed)
  verdicts = if pending.is_empty() { @without_others(judged, field) } else { judged }
  found = best_of(verdicts, field)
  check_rename_not_reserved(field, pending, found)
  @check_not_renamed_back(field, signature, found)
  @check_mark_not_spent(field, signature, pending, found)
  @check_no_unmarked_rename(field, signature, found)
  if pending.is_empty() {
    @check_not_undone(field, signature, found)
    @check_not_retyped(field, verdicts, found)
  }

  @check_rename(field, signature, pending, found)
  Choice { found, owned: @owned_among(verdicts, found, has_several_names: pending.size > 1) }
}

// Judges each number that may be the field's.
fn Matcher.verdicts(self, signature: Signature, pending: [Text], renamed: Set<Int>) -> List<Match> {
  proved require every name in pending { signature.former_names.has(name) }
  claim every verdict in result {
    if verdict is :kept(number) { @allows(signature, number) }
  }

  claim every number: Int {
    if is_owned(result, number) {
      has_shipped_as(@holders, signature.name, number)
        or any former in pending { has_shipped_as(@holders, former, number) }
    }
  }

  claim every number: Int {
    if pending == signature.former_names and @owes(signature, renamed, number) {
      result.size > 0 and every verdict in result { verdict == :kept(number) }
    }
  }

  claim if pending == signature.former_names and @is_clear(signature) {
    (every verdict in result { @is_clear_verdict(signature, verdict) }) and every number: Int {
      is_owned(result, number)
        == (@is_live(signature, number)
          and (signature.former_names.size > 0 or not renamed.has(number)))
    }
  }

  @candidates(signature, pending, renamed).map(number => @judge(signature, pending, number))
}

spec fn is_owned(verdicts: [Match], number: Int) -> Bool {
  any verdict in verdicts {
    verdict is :kept(own) | :reserved(own) | :retyped(own) and own == number
  }
}

// One name can fit several numbers, as after another field was renamed to it and back. Then the
// field has no claim to those that the file reserves or gives to their other owners.
fn Matcher.without_others(self, verdicts: [Match], field: Field) -> List<Match> {
  claim every verdict in result { verdicts.has(verdict) }
  claim result == verdicts
    or any a: Int, b: Int { a != b and is_owned(verdicts, a) and is_owned(verdicts, b) }

  numbers = verdicts.filter_map(owned_number)

  // Any two of these that differ are the numbers that the second claim asks for.
  prove every number in numbers { is_owned(verdicts, number) }
  if numbers.all(number => number == numbers[0]) { return verdicts }
  verdicts.filter(verdict => {
    number = owned_number(verdict) else return true
    field.number == number or not (@held.has(number) or range_with(@reserved, number) is not none)
  })
}

fn owned_number(verdict: Match) -> Int? {
  if verdict is :kept(number) | :reserved(number) | :retyped(number) { number } else { none }
}

// Returns the numbers that have shipped under the name that the field is looked for by.
fn Matcher.candidates(self, signature: Signature, pending: [Text], renamed: Set<Int>) -> List<Int> {
  claim every number: Int {
    result.has(number)
      == ((signature.former_names.size > 0 or not renamed.has(number))
        and if pending.is_empty() {
          has_shipped_as(@holders, signature.name, number)
        } else {
          any name in pending { has_shipped_as(@holders, name, number) }
        })
  }

  var numbers = Set<Int>()
  for at, name in pending {
    invariant every number: Int {
      numbers.has(number) == any done in pending[..at] { has_shipped_as(@holders, done, number) }
    }

    numbers.extend(@numbers_of(name))
  }

  if pending.is_empty() { numbers.extend(@numbers_of(signature.name)) }
  free = if signature.former_names.is_empty() { numbers.difference(renamed) } else { numbers }
  sorted = free.keys().sorted()
  prove every number: Int { sorted.has(number) == free.has(number) }
  sorted
}

fn best_of(verdicts: [Match], field: Field) -> Match {
  claim if fails {
    any a: Int, b: Int { a != b and verdicts.has(:kept(a)) and verdicts.has(:kept(b)) }
  }

  claim if succeeds {
    if verdicts.is_empty() { result is :new } else { verdicts.has(result) }
  }

  if field.number is some(written) and verdicts.has(:kept(written)) { return :kept(written) }
  keepable = verdicts.filter_map(verdict => if verdict is :kept(number) { number } else { none })
  if keepable.any(number => number != keepable[0]) {
    fail problem(field, "has shipped as each of {keepable}. Write the number that it should keep")
  }

  verdicts.min_by(rank) else :new
}

// A name may have stood for several fields. Once one has been found, the other numbers are left to
// the fields that they're written on, or to any field if they may come from a leftover mark.
fn Matcher.owned_among(
  self,
  verdicts: [Match],
  found: Match,
  has_several_names: Bool,
) -> List<Int> {
  claim every verdict in verdicts {
    if verdict is :kept(number) | :reserved(number) | :retyped(number)
        and (verdict == found or found is not :kept(_)) {
      result.has(number)
    }
  }

  claim every number in result { is_owned(verdicts, number) }

  verdicts.filter_map(verdict => match verdict {
    :kept(number) | :reserved(number) | :retyped(number) => if verdict != found
        and found is :kept(_)
        and (has_several_names or @written.has(number)) {
      none
    } else {
      number
    }
    else => none
  })
}

pub fn Matcher.numbers_of(self, name: Str) -> List<Int> { @numbers_by_name.get(name) else [] }

// Returns the numbers that have shipped with a mark that gives this name.
pub fn Matcher.numbers_marked(self, name: Str) -> List<Int> { @numbers_by_mark.get(name) else [] }

// Returns the shipped fields of this name whose numbers no release has reserved.
fn Matcher.live_holders(self, name: Str) -> List<Signature> {
  claim result.is_empty() == every number: Int { not is_live(@holders, @retired, name, number) }

  @numbers_of(name)
    .filter(number => range_with(@retired, number) is none)
    .flat_map(number => @holders[number].filter(holder => holder.name == name))
}

// Returns the former names whose marks haven't shipped. One that has shipped says no more than its
// release does, and by now the former name may belong to another field.
pub fn Matcher.pending_renames(self, field: Field, signature: Signature) -> List<Text> {
  claim if @is_clear(signature) { succeeds }
  claim if succeeds and @is_clear(signature) { result == signature.former_names }
  claim if succeeds and (any number: Int { is_due(@holders, signature, number) }) {
    result == signature.former_names
  }

  claim if succeeds {
    every name in result { signature.former_names.has(name) }
  }

  @latest_of(signature.former_names).filter(former => {
    if @live_holders(signature.name).any(holder => holder.former_names.has(former)) { return false }
    if @live_holders(former).is_empty() {
      fail problem(
        field,
        "can't be renamed from {former}, which hasn't shipped or has been retired",
      )
    }

    true
  })
}

// Leaves out the marks that were already there when another of the names shipped.
fn Matcher.latest_of(self, names: [Text]) -> List<Text> {
  claim if names.size <= 1 { result == names }
  claim every name in result { names.has(name) }

  latest = names.filter(name => not names.any(later => @always_had_mark(later, name)))

  // Fields that swapped names each shipped with the other's.
  if latest.is_empty() { names } else { latest }
}

fn Matcher.always_had_mark(self, name: Str, former: Str) -> Bool {
  holders = @live_holders(name)
  not holders.is_empty() and holders.all(holder => holder.former_names.has(former))
}

// A field may keep a number only if it's the same field as all that have ever had it.
pub fn Matcher.judge(self, signature: Signature, renamed_from: [Text], number: Int) -> Match {
  proved require every name in renamed_from { signature.former_names.has(name) }
  claim if result is :kept(found) | :reserved(found) | :retyped(found) { found == number }
  claim if result is :kept(_) { @allows(signature, number) }
  claim if renamed_from == signature.former_names and @owes(signature, Set(), number) {
    result is :kept(_)
  }

  claim if renamed_from == signature.former_names
      and @is_clear(signature)
      and has_shipped_as(@holders, shipped_name(signature), number) {
    @is_clear_verdict(signature, result)
      and @is_live(signature, number) == (result is :kept(_) | :reserved(_) | :retyped(_))
  }

  holders = @holders.get(number) else return :new
  if range_with(@retired, number) is not none { return :retired(number) }
  names = lineage(signature, renamed_from, holders)
  if holders.first_where(holder => not names.has(holder.name)) is some(other) {
    return :shared(number, other.name)
  }

  if not is_compatible(signature, holders, @type_rule) { return :retyped(number) }
  if range_with(@reserved, number) is none { :kept(number) } else { :reserved(number) }
}

// A new mark asks for a number that the file also reserves.
fn check_rename_not_reserved(field: Field, pending: [Text], found: Match) {
  claim if found is not :reserved(_) or pending.is_empty() { succeeds }

  if found is :reserved(number) and not pending.is_empty() {
    fail problem(
      field,
      "is renamed, but its number {number} is reserved. Remove the reservation or the mark",
    )
  }
}

// After renames there and back, the releases don't show which name came last.
fn Matcher.check_not_renamed_back(self, field: Field, signature: Signature, found: Match) {
  claim if @is_clear(signature) and @is_clear_verdict(signature, found) { succeeds }

  if found is :kept(number)
      and signature.former_names.is_empty()
      and successor_of(signature.name, @holders[number]) is some(other) {
    fail problem(
      field,
      "and {other} have each been renamed as {number}. "
        + "If this is that {@kind.member}, mark it @renamed-from {other}. If not, reserve {number}",
    )
  }
}

// A mark that has shipped can't declare a second rename, though the written number asks for one.
fn Matcher.check_mark_not_spent(
  self,
  field: Field,
  signature: Signature,
  pending: [Text],
  found: Match,
) {
  claim if pending == signature.former_names { succeeds }

  written = field.number else return
  if found != :kept(written)
      and pending.size < signature.former_names.size
      and @judge(signature, signature.former_names, written) is :kept(_) {
    fail problem(
      field,
      "has a mark that has already shipped, which can't give it {written}. "
        + "Put its number back, or rename it to a name that hasn't been used",
    )
  }
}

// Two names on the written number may be a rename from before there were marks.
fn Matcher.check_no_unmarked_rename(self, field: Field, signature: Signature, found: Match) {
  claim if found is not :shared(_, _) { succeeds }

  if found is :shared(number, other)
      and field.number == number
      and is_compatible(signature, @holders[number], @type_rule)
      and range_with(@reserved, number) is none
      and successor_of(signature.name, @holders[number]) is none {
    fail problem(
      field,
      "and {other} have both shipped as {number}. "
        + "If they're one {@kind.member}, mark it @renamed-from {other}. If not, remove its number",
    )
  }
}

// A line that reads as it did before a rename may be that same field again, as after a revert. Its
// number is only taken for a mistake if another field has it too.
fn Matcher.check_not_undone(self, field: Field, signature: Signature, found: Match) {
  claim if @is_clear(signature) and signature.former_names.size == 0 { succeeds }

  written = field.number else return
  holders = @holders.get(written) else return
  successor = successor_of(signature.name, holders) else return
  is_as_shipped = holders.any(
    holder => holder.name == signature.name and holder.field_type == signature.field_type
  )
  if is_as_shipped
      and found != :kept(written)
      and @written[written] == 1
      and range_with(@retired, written) is none
      and range_with(@reserved, written) is none {
    fail problem(
      field,
      "had {written} until it was renamed to {successor}. "
        + "If this is that {@kind.member}, mark it @renamed-from {successor}. "
        + "If not, remove its number",
    )
  }
}

// A change of type can make a field fit a number that had its name only for a while.
fn Matcher.check_not_retyped(self, field: Field, verdicts: [Match], found: Match) {
  claim if fails {
    found is :kept(number)
      and any verdict in verdicts { verdict is :retyped(other) and other != number }
  }

  :kept(number) = found else return
  some(:retyped(other)) =
    verdicts.first_where(verdict => verdict is :retyped(each) and each != number) else return
  if field.number != number and successor_of(field.name, @holders[number]) is not none {
    fail problem(
      field,
      "could be the field that shipped as {number} or as {other}. "
        + "If it's the first, write {number}. If not, reserve {number}",
    )
  }
}

// A mark may be left over from an earlier rename, or copied with its line. So if its name has stood
// for several fields, and the file points to another one, the written number has to confirm it.
fn Matcher.check_rename(self, field: Field, signature: Signature, pending: [Text], found: Match) {
  claim if @is_clear(signature)
      and @has_new_marks(signature)
      and pending == signature.former_names
      and @is_clear_verdict(signature, found) {
    succeeds
  }

  if pending.is_empty() { return }
  if found is :shared(number, other) {
    fail problem(
      field,
      "is renamed, but {number} has also shipped as {other}. "
        + "If they're one {@kind.member}, mark it @renamed-from {other}. If not, remove the mark",
    )
  }

  is_confirmed = match found {
    :kept(number) => field.number == number
    // After a first run, the field has a fresh number and this one is reserved.
    :retyped(number) =>
      pending.size == 1 and (field.number == number or range_with(@reserved, number) is not none)
    else => false
  }

  live =
    @candidates(signature, pending, Set()).filter(number => range_with(@retired, number) is none)

  // The field that a mark was first written for may have another number by now, or none.
  rivals = live + pending.flat_map(name => @numbers_marked(name))
  is_contested =
    rivals.any(number => number == field.number) or pending.any(name => @names.has(name))
  if is_contested and not is_confirmed and rivals.any(number => number != rivals[0]) {
    fail problem(
      field,
      "could be the {@kind.member} that shipped as any of {Set.of(rivals).keys().sorted()}. "
        + "Write its number, and mark it with just the last name that it shipped with. "
        + "If it's a new {@kind.member}, remove its mark",
    )
  }
}
