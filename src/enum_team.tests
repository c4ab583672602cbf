// A model of a team that edits one enum, runs the command and ships releases. It knows which value
// is which by an id that the program never sees, and shares no code with it.
import ./definitions { Source, Tree }
import ./runs { source_file }
import ./update

type Pick = Int where 0 <= it <= 5
type Written = Int where -2 <= it <= 6

// A Pick chooses among the present values, or among the names that have shipped.
type Step =
  | add(number: Written?, is_first: Bool)
  | add_alias(Pick)
  | add_old_name(Pick, number: Written?)
  | delete(Pick)
  | rename(Pick, leaves_alias: Bool)
  | mistype(Pick, number: Written?)
  | reserve(Written)
  | lose_reservations
  | remove_old_marks
  | allow_aliases(Bool)
  | run

data Value { id: Int, name: Text, number: Int?, mark: Text? = none }

type Team {
  values: List<Value> = [],
  reserved: List<Int> = [],
  allows_aliases: Bool = true,
  count: Int = 0,
  releases: List<Tree> = [],
  shipped_files: List<Source> = [],
  // The values of every release, oldest first, and the numbers that any has reserved.
  shipped: List<Value> = [],
  retired: List<Int> = [],
  // The names that have shipped beside an alias.
  alias_names: Set<Text> = Set(),
}

fn source_of(values: [Value], reserved: [Int], allows_aliases: Bool) -> List<Source> {
  var text = "enum E \{\n  option allow_alias = {allows_aliases};\n"
  for value in values {
    number = if value.number is some(written) { " = {written}" } else { "" }
    mark = if value.mark is some(former) { " @renamed-from {former}" } else { "" }
    text.add("  {value.name}{number}; //{mark}\n")
  }

  for number in reserved { text.add("  reserved {number};\n") }
  [source_file(text + "}\n")]
}

fn Team.source(self) -> List<Source> { source_of(@values, @reserved, @allows_aliases) }

fn Team.new_value(edit self, number: Int?) -> Value {
  @count += 1
  Value { id: @count, name: "V{@count}", number }
}

fn Team.position(self, pick: Pick) -> Size? {
  if @values.is_empty() { none } else { pick % @values.size }
}

fn Team.last_shipped(self, id: Int) -> Value? { @shipped.last_where(known => known.id == id) }

fn Team.apply(edit self, step: Step) {
  match step {
    :add(number, is_first) => {
      value = @new_value(number)
      @values.insert(if is_first { 0 } else { @values.size }, value)
    }
    :add_alias(pick) =>
      @apply(:add(Written.of(@values[@position(pick) else return].number else return), false))
    :add_old_name(pick, number) => @add_old_name(pick, number)
    :delete(pick) => _ = @values.remove(@position(pick) else return)
    :rename(pick, leaves_alias) => {
      at = @position(pick) else return
      before = copy @values[at]
      renamed = @new_value(before.number)
      @values[at] = Value { ..renamed, id: before.id, mark: @last_shipped(before.id)?.name }
      if leaves_alias { @values.push(Value { ..renamed, name: before.name }) }
    }
    :mistype(pick, number) => @values[@position(pick) else return].number = number
    :reserve(number) => @reserved.push_unique(number)
    :lose_reservations => @reserved.clear()
    :remove_old_marks => for at in 0..@values.size {
      if @last_shipped(@values[at].id)?.name == @values[at].name { @values[at].mark = none }
    }
    :allow_aliases(is_allowed) => @allows_aliases = is_allowed
    :run => _ = @run()
  }
}

// A deleted value comes back under its last name. A name that was renamed away is a new value.
fn Team.add_old_name(edit self, pick: Pick, number: Int?) {
  known = copy @shipped[pick % @shipped.size]
  if @values.any(value => value.name == known.name) or @is_succeeded(known) { return }
  @values.push(Value { ..@new_value(number), name: known.name })
}

// Whether another of a deleted value's names has shipped with its number since it went. If the
// value came back, that would read just like a new value with its old name (NOTES.md).
fn Team.is_succeeded(self, known: Value) -> Bool {
  last = @shipped.find_last_where(each => each.id == known.id) else panic("it has shipped")
  @shipped[last + 1..].any(
    later => later.name != known.name
      and later.number == known.number
      and @shipped.any(each => each.id == known.id and each.name == later.name)
  )
}

// The text can't tell a value that's deleted and added again from one that stayed.
fn Team.identify(edit self) {
  for at in 0..@values.size {
    value = copy @values[at]
    if @last_shipped(value.id) is not none { continue }
    known = @shipped.last_where(each => each.name == value.name) else continue
    if @last_shipped(known.id)?.name == value.name and @values.all(now => now.id != known.id) {
      @values[at].id = known.id
    }
  }
}

fn Team.is_set_aside(self, number: Int) -> Bool { @reserved.has(number) or @retired.has(number) }

fn Team.kept_by(self, value: Value) -> Int? {
  number = try @shipped_number(value)
  if @is_set_aside(number) { none } else { number }
}

// A renamed alias's old name has its number again once the renamed value has gone (NOTES.md).
fn Team.shipped_number(self, value: Value) -> Int? {
  if @last_shipped(value.id) is some(last) { return last.number }
  known = try @shipped.last_where(each => each.name == value.name)
  later = @shipped.filter(each => each.id == known.id).map(each => each.name)
  later_names = later[(try later.find_last_where(name => name == value.name)) + 1..]
  has_gone = @values.all(now => now.id != known.id and not later_names.has(now.name))
  has_one_number = @shipped.all(each => each.name != value.name or each.number == known.number)
  if @alias_names.has(value.name) and has_gone and has_one_number { known.number } else { none }
}

// Returns each value with the number that the ticket gives it.
fn Team.expected_values(self) -> List<Value> {
  var numbers = @values.map(value => @kept_by(value))
  for at, value in @values {
    written = value.number else continue
    is_shared = @allows_aliases
      and range_of(@values.size)
        .any(other => @values[other].number == written and numbers[other] == written)
    if numbers[at] is none and (is_shared or @is_free(written, numbers)) { numbers[at] = written }
  }

  for at in 0..numbers.size {
    if numbers[at] is not none { continue }
    var number = if at == 0 { 0 } else { 1 }
    while not @is_free(number, numbers) { number += 1 }
    numbers[at] = number
  }

  range_of(numbers.size).map(at => Value { ..@values[at], number: numbers[at] })
}

fn range_of(size: Size) -> List<Int> { List.filled_by(size, at => at) }

fn Team.is_free(self, number: Int, given: [Int?]) -> Bool {
  not @is_set_aside(number)
    and given.all(other => other != number)
    and @shipped.all(known => known.number != number)
}

// Whether the ticket has the edit refused.
fn Team.is_refused(self) -> Bool {
  kept = @values.filter_map(value => @kept_by(value))
  retires_zero =
    @shipped.any(known => known.number == 0) and not kept.has(0) and not @is_set_aside(0)
  retires_zero
    or (not @allows_aliases and Set.of(kept).size < kept.size)
    or @values.any(value => @is_stranded(value) or @renames_in_vain(value))
}

// Whether only a release's reservation keeps a value from a shipped number that's written on it.
fn Team.is_stranded(self, value: Value) -> Bool {
  written = value.number else return false
  @kept_by(value) is none
    and @retired.has(written)
    and not @reserved.has(written)
    and @shipped.any(known => known.id == value.id and known.number == written)
}

fn Team.renames_in_vain(self, value: Value) -> Bool {
  value.mark is not none
    and @kept_by(value) is none
    and (@last_shipped(value.id)?.name != value.name
      or @retired.any(number => number == @last_shipped(value.id)?.number))
}

// Once a name has stood for two values, the file may be refused as unclear.
fn Team.has_reused_a_name(self) -> Bool {
  all = @shipped + @values
  all.any(a => all.any(b => a.name == b.name and a.id != b.id))
}

// Runs the command, compares it with the model, and says whether it went through.
fn Team.run(edit self) -> Bool {
  @identify()
  outcomes = update.run(@source(), @releases) catch _ {
    expect @is_refused() or @has_reused_a_name()
    return false
  }

  expect not @is_refused()
  saved = source_file(outcomes[0].bytes)
  expect update.run([saved], @releases.reversed())[0].bytes == saved.bytes
  @check_as_fix(outcomes[0])

  @values = @expected_values()
  unused = @shipped
    .filter_map(known => known.number)
    .filter(number => @values.all(value => value.number != number))
  @reserved.extend(Set.of(unused + @retired).difference(Set.of(@reserved)).keys().sorted())
  expect without_notes(saved.bytes) == without_notes(@source()[0].bytes)
  true
}

// A fix of the latest release has the main line's outcome, unless that retires a number.
fn Team.check_as_fix(self, outcome: update.Outcome) {
  if @releases.is_empty() { return }
  as_fix = update.run(@source(), @releases, @releases.size - 1)[0].bytes catch _ { List<u8>() }
  retires = outcome.report.any(line => line.contains(": was "))
  expect if retires { as_fix.is_empty() } else { as_fix == outcome.bytes }
}

fn without_notes(bytes: [u8]) -> List<Text> {
  bytes.utf8_lossy().lines().map(line => "{line.cut_text(";  //").0.trim_suffix(";")}")
}

fn Team.ship(edit self) {
  if not @run() { return }
  @releases.push(definitions.parse_all(@source()))
  @shipped_files.extend(@source())
  @shipped.extend(@values)
  @retired.extend(@reserved)
  expect update.run(@source(), @releases)[0].bytes == @source()[0].bytes
  for value in @values {
    if @values.count(other => other.number == value.number) > 1 { @alias_names.add(value.name) }
  }
}

type Rounds = List<List<Step>> where it.size <= 8

test "values get the model's numbers through any edits and releases" (rounds: Rounds) {
  var team = Team {}
  for number in [0, 1, 1, 2] { team.apply(:add(Written.of(number), false)) }
  team.ship()
  for steps in rounds {
    for step in steps { team.apply(step) }
    team.ship()
  }

  // Each release's own file passes as a fix of it.
  for at, source in team.shipped_files {
    expect update.run([source], team.releases, at)
      == [update.Outcome { bytes: source.bytes, report: [] }]
  }
}
