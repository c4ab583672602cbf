// A model of a team that edits one nested message, runs the command and ships releases. It knows
// which field is which by an id that the program never sees, and shares no code with it.
import ./definitions { Source, Tree }
import ./runs { source_file }
import ./update

type Name = a | b | c | d
type Type = int32 | int64 | string
type Written = Int where 0 <= it <= 20

type Step =
  | add(Name, Type, is_frequent: Bool, number: Written?)
  | delete(Name)
  | rename(Name, to: Name)
  | retype(Name, Type)
  | mistype(Name, number: Written?)
  | lose_reservations
  | remove_old_marks
  | run
  | ship

data Field { id: Int, name: Name, kind: Type, is_frequent: Bool, number: Int?, mark: Name? = none }

type Team {
  fields: List<Field> = [],
  reserved: List<Int> = [],
  next_id: Int = 0,
  releases: List<Tree> = [],
  latest: List<Field> = [],
  // The fields of every release, which is what the cars on the road know.
  shipped: List<Field> = [],
  // The numbers that any release has reserved.
  retired: List<Int> = [],
}

fn Team.text(self) -> Text {
  var text = "message Outer \{\n  bool outer = 16;\n  message Inner \{\n"
  for field in @fields {
    number = if field.number is some(written) { " = {written}" } else { "" }
    frequent = if field.is_frequent { " @frequent" } else { "" }
    mark = if field.mark is some(former) { " @renamed-from {former.name}" } else { "" }
    text.add("    {field.kind.name} {field.name.name}{number}; //{frequent}{mark}\n")
  }

  for number in @reserved { text.add("    reserved {number};\n") }
  text + "  }\n}\n"
}

fn Team.source(self) -> List<Source> { [source_file(@text())] }

fn Team.read_back(edit self, text: Str) {
  @reserved.clear()
  for line in text.lines() {
    match line.cut(';').0.words().list() {
      ["reserved", number] => @reserved.push(number.to_int() else panic("not a number"))
      [_, name, "=", number] => {
        if edit @fields.first_where(field => field.name.name == name) is some(field) {
          field.number = number.to_int()
        }
      }
      else => {}
    }
  }
}

fn Team.apply(edit self, step: Step) {
  match step {
    :add(name, kind, is_frequent, number) => {
      if @fields.any(field => field.name == name) { return }
      @next_id += 1
      @fields.push(Field { id: @next_id, name, kind, is_frequent, number })
    }
    :delete(name) => @fields.retain(field => field.name != name)
    :rename(name, to) => @rename(name, to)
    :retype(name, kind) => {
      if edit @fields.first_where(field => field.name == name) is some(field) { field.kind = kind }
    }
    :mistype(name, number) => {
      if edit @fields.first_where(field => field.name == name) is some(field) {
        field.number = number
      }
    }
    :lose_reservations => @reserved.clear()
    :remove_old_marks => {
      for edit field in @fields {
        if @latest.any(old_field => old_field.id == field.id and old_field.name == field.name) {
          field.mark = none
        }
      }
    }
    :run => _ = @run()
    :ship => {
      if not @run() { return }
      @releases.push(definitions.parse_all(@source()))
      @fields = @fields.map(field => Field { ..field, id: @last_shipped(field)?.id else field.id })
      @latest = @fields
      @shipped.extend(@fields)
      @retired.extend(@reserved)
    }
  }
}

// This team doesn't rename a field back, or ship one mark twice. field_renames.tests does both.
fn Team.rename(edit self, name: Name, to: Name) {
  index = @fields.find_where(field => field.name == name) else return
  id = @fields[index].id
  former = @latest.first_where(field => field.id == id)?.name
  is_repeat = @shipped.any(
    field => field.name == to and (field.id == id or (former is not none and field.mark == former))
  )
  if is_repeat or @fields.any(field => field.name == to) { return }
  @fields[index].name = to
  @fields[index].mark = former
}

// Returns the field as it is in the latest release. One that was deleted and added again under its
// name counts as the same field, since the text is the same.
fn Team.last_shipped(self, field: Field) -> Field? {
  @latest.first_where(other => other.id == field.id) else @latest.first_where(
    other => other.name == field.name and not @fields.any(now => now.id == other.id)
  )
}

fn can_read(known: Type, sent: Type) -> Bool {
  known == sent or (known == :int64 and sent == :int32)
}

fn Team.is_readable_as(self, field: Field, number: Int?) -> Bool {
  @shipped.all(known => known.number != number or can_read(known.kind, field.kind))
}

// The file contradicts itself if a renamed field's number is reserved, or if an old mark points to
// the number that was mistyped.
fn Team.is_contradictory(self, field: Field) -> Bool {
  if @looks_reverted(field) { return true }
  last = @last_shipped(field) else return false
  if last.name != field.name {
    return @reserved.any(number => number == last.number)
      or @looks_left_over(field, last)
      or @fits_another(field, last)
  }

  field.number != last.number
    and @shipped.any(other => other.name == field.mark and other.number == field.number)
}

// A field reads just like one whose rename was reverted, if it has that one's old name and type,
// and alone has its number.
fn Team.looks_reverted(self, field: Field) -> Bool {
  @fields.count(other => other.number == field.number) == 1
    and not @reserved.any(number => number == field.number)
    and @shipped.any(
      known => (known.name, known.kind, known.number) == (field.name, field.kind, field.number)
    )
    and @shipped.any(known => known.number == field.number and known.mark == field.name)
}

// A renamed field that has lost its number reads just like an earlier field of its old name with a
// leftover mark, if it has that one's number or the old name is in use again.
fn Team.looks_left_over(self, field: Field, last: Field) -> Bool {
  field.number != last.number
    and @shipped.any(
      earlier => earlier.name == last.name
        and earlier.id != last.id
        and (@has_had(earlier.id, field.number) or @fields.any(other => other.name == last.name))
    )
}

fn Team.has_had(self, id: Int, number: Int?) -> Bool {
  @shipped.any(known => known.id == id and known.number == number)
}

// A renamed field that has lost its number fits another field too, if that has had both its names.
fn Team.fits_another(self, field: Field, last: Field) -> Bool {
  field.number != last.number
    and @shipped.any(
      earlier => earlier.name == last.name
        and earlier.id != last.id
        and @shipped.any(later => later.number == earlier.number and later.name == field.name)
    )
}

// Whether only a release's reservation keeps a field from the shipped number that's written on it,
// and it has no other to return to.
fn Team.is_stranded(self, field: Field) -> Bool {
  number = field.number else return false
  holder = @shipped.last_where(known => known.number == number) else return false
  can_return = @last_shipped(field) is some(last)
    and @is_readable_as(field, last.number)
    and not @reserved.any(each => each == last.number)
  (holder.name == field.name or holder.name == field.mark)
    and @is_readable_as(field, number)
    and @retired.has(number)
    and not @reserved.has(number)
    and not can_return
}

// Runs the command, checks the rules in NOTES.md, and says whether it went through.
fn Team.run(edit self) -> Bool {
  outcomes = update.run(@source(), @releases) catch _ {
    expect @fields.any(field => @is_contradictory(field) or @is_stranded(field))
    return false
  }

  expect not @fields.any(field => @is_stranded(field))
  expect update.run([source_file(outcomes[0].bytes)], @releases)[0].bytes == outcomes[0].bytes
  @check_as_fix(outcomes[0])
  reserved_before = copy @reserved
  lasts = @fields.map(field => @last_shipped(field))
  @read_back(outcomes[0].bytes.utf8_lossy())
  for index, field in @fields {
    number = field.number else panic("a field has no number")
    expect number >= 1 and not @reserved.has(number)
    expect @fields.count(other => other.number == number) == 1

    if lasts[index] is some(last)
        and @is_readable_as(field, last.number)
        and not reserved_before.any(each => each == last.number) {
      expect number == last.number
    } else {
      expect @shipped.all(known => known.number != number)
      if field.is_frequent and number > 15 {
        expect List
          .filled_by(15, at => at + 1)
          .all(short => @reserved.has(short) or @fields.any(other => other.number == short))
      }
    }
  }

  for known in @shipped {
    expect @reserved.any(number => number == known.number)
      or @fields.any(field => field.number == known.number)
  }

  true
}

// A fix of the latest release has the main line's outcome, unless that retires a number, or
// narrows a field to a type that its number hasn't shipped with.
fn Team.check_as_fix(self, outcome: update.Outcome) {
  if @releases.is_empty() { return }
  as_fix = update.run(@source(), @releases, @releases.size - 1)[0].bytes catch _ { List<u8>() }
  retires = outcome.report.any(line => line.contains(": was "))
  var numbered = Team { fields: @fields }
  numbered.read_back(outcome.bytes.utf8_lossy())
  narrows = numbered.fields.any(field => {
    kinds = @shipped.filter(known => known.number == field.number).map(known => known.kind)
    not kinds.is_empty() and not kinds.has(field.kind)
  })

  expect if retires or narrows { as_fix.is_empty() } else { as_fix == outcome.bytes }
}

test "a message's numbers follow the rules through any edits and releases" (
  rounds: List<List<Step>>,
) {
  play(rounds)
}

test "a message's numbers follow the rules when a deleted line comes back without its reservation" {
  play([[:delete(:a)], [:lose_reservations, :add(:a, each(Type.all), false, 1)]])
}

fn play(rounds: [List<Step>]) {
  var team = Team {}
  for name in [Name.a, Name.b, Name.c] { team.apply(:add(name, :int64, name == :a, none)) }
  for steps in rounds {
    team.apply(:ship)
    for step in steps { team.apply(step) }
  }

  team.apply(:run)
}
