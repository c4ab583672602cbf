// Judges whether a field or a value may keep a shipped number, and if not, why.
import ./heirs { TypeRule, is_compatible, lineage, type_rule_for }
import ./history { History, Signature }
import ./history_index { indexes_names, numbers_by_mark, numbers_by_name }
import ./numbers { Range, is_covered, range_with }
import ./syntax { Field, Message }
import ./terms {
  can_keep, has_shipped_as, has_type_of, is_clear, is_due, is_heir, is_live, shipped_name,
}
import ./types { Kind }

// Every case but `kept` says why the field needs a number that has never shipped.
pub type Match =
  | kept(Int)
  | reserved(Int)  // Only a reservation in the edited file stands in the way.
  | retyped(Int)
  | shared(Int, other: Text)  // The number has shipped as another field too.
  | retired(Int)              // A release has reserved the number.
  | new

// Each value of an enum gets a matcher with holders of its own, and shares the rest.
pub type Matcher {
  pub readonly kind: Kind,
  pub readonly type_rule: TypeRule,
  pub readonly holders: read Map<Int, List<Signature>>,
  numbers_by_name: Map<Text, List<Int>>,
  pub readonly numbers_by_mark: Frozen<Map<Text, List<Int>>>,
  pub readonly retired: List<Range>,
  pub readonly reserved: List<Range>,
  // How many fields each number is written on.
  pub readonly written: Frozen<Map<Int, Int>>,
  // The numbers that are written on a field with a name or a mark that they've shipped with.
  pub readonly held: Frozen<Set<Int>>,
  pub readonly names: Frozen<Set<Text>>,
}
  claim indexes_names(@numbers_by_name, @holders)

pub fn Matcher.new(message: Message, history: History, base: History?) -> Matcher {
  Matcher {
    kind: message.kind,
    type_rule: type_rule_for(message.kind, base),
    holders: history.holders,
    numbers_by_name: numbers_by_name(history.holders),
    numbers_by_mark: Frozen.of(numbers_by_mark(history)),
    retired: history.reserved.keys(),
    reserved: message.reserved + message.extensions,
    written: Frozen.of(count_written(message.fields)),
    held: Frozen.of(held_numbers(message.fields, history)),
    names: Frozen.of(Set.of(message.fields.map(field => field.name))),
  }
}

// Returns a matcher that knows only these of the holders.
pub fn Matcher.with_holders(self, holders: Map<Int, List<Signature>>) -> Matcher {
  Matcher { ..self, holders, numbers_by_name: numbers_by_name(holders) }
}

pub spec fn Matcher.allows(self, field: Signature, number: Int) -> Bool {
  @holders.has(number)
    and is_heir(field, @holders[number])
    and (@type_rule is :any_readable or has_type_of(field, @holders[number]))
    and not is_covered(@retired, number)
    and not is_covered(@reserved, number)
}

// `is_due` and `is_clear` take any readable type as good enough to keep a number. So these two hold
// only under that rule, and what a fix's field is owed is claimed by `is_due_in_base`.
pub spec fn Matcher.owes(self, field: Signature, renamed: Set<Int>, number: Int) -> Bool {
  @type_rule is :any_readable
    and is_due(@holders, field, number)
    and (field.former_names.size > 0 or not renamed.has(number))
    and not is_covered(@retired, number)
    and not is_covered(@reserved, number)
}

pub spec fn Matcher.is_clear(self, field: Signature) -> Bool {
  @type_rule is :any_readable and is_clear(@holders, @retired, @reserved, field)
}

pub spec fn Matcher.has_new_marks(self, field: Signature) -> Bool {
  every former in field.former_names { not @numbers_by_mark.has(former) }
}

pub spec fn Matcher.is_live(self, field: Signature, number: Int) -> Bool {
  is_live(@holders, @retired, shipped_name(field), number)
}

// What can be found of a clear field.
pub spec fn Matcher.is_clear_verdict(self, field: Signature, found: Match) -> Bool {
  match found {
    :kept(number) => @is_live(field, number)
    :retyped(number) | :reserved(number) => @is_live(field, number)
      and not can_keep(@holders, @retired, @reserved, field, number)
      and (found is :retyped(_) or field.former_names.size == 0)
    :shared(_, _) => false
    :retired(_) | :new => true
  }
}

fn count_written(fields: [Field]) -> Map<Int, Int> {
  var counts = Map<Int, Int>()
  for number in fields.filter_map(field => field.number) { counts.increment(number) }
  counts
}

fn held_numbers(fields: [Field], history: History) -> Set<Int> {
  var held = Set<Int>()
  for field in fields {
    number = field.number else continue
    holders = history.holders.get(number) else continue
    if holders.any(
      holder => holder.name == field.name or field.marks.former_names.has(holder.name)
    ) {
      held.add(number)
    }
  }

  held
}

// Returns the numbers that have shipped under the name that the field is looked for by.
pub fn Matcher.candidates(
  self,
  signature: Signature,
  pending: [Text],
  renamed: Set<Int>,
) -> List<Int> {
  claim every number: Int {
    result.has(number)
      == ((signature.former_names.size > 0 or not renamed.has(number))
        and if pending.is_empty() {
          has_shipped_as(@holders, signature.name, number)
        } else {
          any name in pending { has_shipped_as(@holders, name, number) }
        })
  }

  var numbers = Set<Int>()
  for at, name in pending {
    invariant every number: Int {
      numbers.has(number) == any done in pending[..at] { has_shipped_as(@holders, done, number) }
    }

    numbers.extend(@numbers_of(name))
  }

  if pending.is_empty() { numbers.extend(@numbers_of(signature.name)) }
  free = if signature.former_names.is_empty() { numbers.difference(renamed) } else { numbers }
  sorted = free.keys().sorted()
  prove every number: Int { sorted.has(number) == free.has(number) }
  sorted
}

pub fn Matcher.numbers_of(self, name: Str) -> List<Int> { @numbers_by_name.get(name) else [] }

// Returns the numbers that have shipped with a mark that gives this name.
pub fn Matcher.numbers_marked(self, name: Str) -> List<Int> { @numbers_by_mark.get(name) else [] }

// A field may keep a number only if it's the same field as all that have ever had it.
pub fn Matcher.judge(self, signature: Signature, renamed_from: [Text], number: Int) -> Match {
  proved require every name in renamed_from { signature.former_names.has(name) }
  claim if result is :kept(found) | :reserved(found) | :retyped(found) { found == number }
  claim if result is :kept(_) { @allows(signature, number) }
  claim if renamed_from == signature.former_names and @owes(signature, Set(), number) {
    result is :kept(_)
  }

  claim if renamed_from == signature.former_names
      and @is_clear(signature)
      and has_shipped_as(@holders, shipped_name(signature), number) {
    @is_clear_verdict(signature, result)
      and @is_live(signature, number) == (result is :kept(_) | :reserved(_) | :retyped(_))
  }

  holders = @holders.get(number) else return :new
  if range_with(@retired, number) is not none { return :retired(number) }
  names = lineage(signature, renamed_from, holders)
  if holders.first_where(holder => not names.has(holder.name)) is some(other) {
    return :shared(number, other.name)
  }

  if not is_compatible(signature, holders, @type_rule) { return :retyped(number) }
  if range_with(@reserved, number) is none { :kept(number) } else { :reserved(number) }
}
