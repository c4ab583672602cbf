// Whole runs with a new message that may be a renamed one. The first two are against models.
import server/scenarios { CommandResult }
import ./commands { expect_refused, expect_run, proto3, reported }
import ./definitions { Source }
import ./runs { answer, is_refused, refusal_of, source_file, updated }
import ./update

// Which of five fields a message has.
type Fields = [Bool; 5]

fn body_of(fields: Fields) -> Text {
  var text = ""
  for at, is_there in fields {
    if is_there { text.add(" bool f{at} = {at + 1};") }
  }

  text
}

// The messages are nested, so that a lookalike only gets a warning.
fn source_of(prefix: Str, messages: [Fields]) -> List<Source> {
  var text = ""
  for index, fields in messages { text.add("message {prefix}{index} \{{body_of(fields)} }\n") }

  [source_file("message Outer \{ {text} }")]
}

fn shared(a: Fields, b: Fields) -> Int { [0, 1, 2, 3, 4].count(at => a[at] and b[at]) }

test "a lookalike's warning names a closest vanished message, if one has most of the fields" (
  vanished: List<Fields>,
  fields: Fields,
) {
  releases = [definitions.parse_all(source_of("Old", vanished))]
  lines = update.run(source_of("New", [fields]), releases)[0].report
  most = vanished.map(other => shared(other, fields)).max() else 0
  if most * 2 <= shared(fields, fields) {
    expect lines == []
    return
  }

  named = lines[0].cut_text(".Outer.Old").1?.to_int() else panic("it ends with the message's name")
  expect shared(vanished[named], fields) == most
}

type Package = none_at_all | p | q
type Name = door | seat

// A nested one is in a message of its own, whose name no other has.
data Drawn { package: Package, name: Name, is_nested: Bool, fields: Fields }

// What the edited files have of a shipped message.
type Fate = kept | renamed | lacking

fn Drawn.full_name(self, outer: Str) -> Text {
  package = if @package == :none_at_all { "" } else { "{@package.name}." }
  if @is_nested { "{package}{outer}.{@name.name}" } else { "{package}{@name.name}" }
}

fn Drawn.source(self, outer: Str, name: Str, mark: Str = "") -> Source {
  var text = "message {name} \{ /* {mark} */{body_of(@fields)} }"
  if @is_nested { text = "message {outer} \{ {text} }" }
  if @package != :none_at_all { text = "package {@package.name}; {text}" }
  source_file(text)
}

test "a new top-level message is refused just when it seems renamed and doesn't say otherwise" (
  past: List<(Drawn, Fate)>,
  message: Drawn,
  is_marked: Bool,
) {
  var releases = List<Tree>(), names = Set<Text>(), lacking = List<(Text, Drawn)>()
  var edited: List<Source> = [
    message.source("New", message.name.name, if is_marked { "@not-renamed" } else { "" }),
  ]
  for index, (each, fate) in past {
    (outer, name) = ("Outer{index}", each.name.name)
    full_name = each.full_name(outer)
    if names.has(full_name) { continue }
    names.add(full_name)
    releases.push(definitions.parse_all([each.source(outer, name)]))
    if full_name == message.full_name("New") { continue }
    match fate {
      :kept => edited.push(each.source(outer, name))
      :renamed => edited.push(each.source(outer, "Renamed{index}", "@renamed-from {name}"))
      :lacking => lacking.push((full_name, each))
    }
  }

  namesakes = lacking.filter(((_, each)) => each.name == message.name and not each.is_nested)
  most = lacking.map(((_, each)) => shared(each.fields, message.fields)).max() else 0
  closest = lacking.filter(((_, each)) => shared(each.fields, message.fields) == most)
  has_lookalike = most * 2 > shared(message.fields, message.fields)
  is_in_doubt = not is_marked and not names.has(message.full_name("New"))
  is_refused = is_in_doubt and not message.is_nested and (has_lookalike or namesakes.size > 0)

  outcomes = update.run(edited, releases) catch e {
    why = "{e}"
    expect is_refused and why.starts_with("a.proto:1: {message.full_name("New")} is new")
    expect namesakes.all(((name, _)) => why.contains("@renamed-from .{name}"))
    expect not has_lookalike or closest.any(((name, _)) => why.contains("@renamed-from .{name}"))
    return
  }

  expect not is_refused
  expect outcomes[0].report.any(line => line.contains("warning")) == (is_in_doubt and has_lookalike)
}

const car_status =
  proto3(`package car.body;|message Status {|  uint32 speed = 1;|  bool choke = 2;|}`)

test "a message whose package is renamed without a mark is refused" with scenarios {
  expect_refused(
    [car_status],
    proto3(
      `package vehicle.body;|message Status {|  uint32 speed = 1;|  uint32 charge;  // @frequent|}`
    ),
    3,
    "vehicle.body.Status is new, but looks like car.body.Status. "
      + "If it was renamed, mark it @renamed-from .car.body.Status. If not, mark it @not-renamed",
  )
}

test "a message that's renamed without a mark is refused" with scenarios {
  expect_refused(
    [car_status],
    proto3(
      `package car.body;|message State {|  uint32 speed = 1;|  bool choke = 2;|`
        + `  uint32 charge;  // @frequent|}`
    ),
    3,
    "car.body.State is new, but looks like car.body.Status. "
      + "If it was renamed, mark it @renamed-from .car.body.Status. If not, mark it @not-renamed",
  )
}

test "a message that's marked @not-renamed is numbered as new" with scenarios {
  edited = proto3(
    `package truck.body;|message Status {  // @not-renamed|  uint32 speed = 1;|  bool choke = 2;|`
      + `  uint32 load;  // @frequent|}`
  )
  stdout = "messages/status.proto:6: truck.body.Status.load = 3: new field\n"
  expect_run([car_status], edited, CommandResult { stdout }, edited.replace("load;", "load = 3;"))
}

test "a new message that looks like a vanished one is refused, or gets a warning if it's nested" {
  shipped: List<Str> = [`message A { bool a = 1; bool b = 2; }`]
  alike = `message B { bool a = 1; bool b = 2; bool c = 3; }`
  expect refusal_of([alike], shipped).starts_with("0.proto:1: B is new, but looks like A.")
  expect updated(["message O \{ {alike} }"], shipped).1 == [
    "0.proto:1: warning: O.B is new, but looks like A. If it was renamed, mark it @renamed-from .A",
  ]
  expect updated([`message B { bool a = 1; bool c = 2; }`], shipped).1 == []
  expect updated([`message B { bool a = 1; }`, shipped[0]], shipped).1 == []
}

test "a lookalike's refusal names each message that it may be, and either mark lifts it" {
  shipped: List<Str> = [
    `package q; message A {}`,
    `message A {}`,
    `package p; message B { bool b = 1; }`,
  ]
  edited = `package p; message A { /* # */ bool b = 1; }`
  expect refusal_of([edited], shipped)
    == "0.proto:1: p.A is new, but looks like A or q.A or p.B. If it was renamed, mark it "
      + "@renamed-from .A or @renamed-from .q.A or @renamed-from .p.B. If not, mark it @not-renamed"
  mark = each("@renamed-from .A", "@renamed-from .q.A", "@renamed-from .p.B", "@not-renamed")
  expect updated([edited.replace("#", mark)], shipped).1 == []
}

test "a message is missed by any name that it has had, even if an enum has taken its place" {
  shipped: List<Str> = [`package p; message A {}`, `package p; message B { /* @renamed-from A */ }`]
  name = each("A", "B")
  expect refusal_of(["package q; message {name} \{}", each("", `package p; enum B {}`)], shipped)
    .starts_with("0.proto:1: q.{name} is new, but looks like p.{name}.")
}

test "@not-renamed ends the doubt, and may stay or go once it has shipped" {
  old_one = `message A { message B { bool a = 1; } }`
  marked = each(
    `message A { message C { /* @not-renamed */ bool a = 1; } }`,
    `package p; message A { /* @not-renamed */ bool a = 1; }`,
  )
  unmarked = marked.replace("/* @not-renamed */", "")
  expect updated([marked], [old_one]).1 == []
  expect updated([each(marked, unmarked[..])], [old_one, marked]).1 == []
}

test "in a fix, a new message seems renamed only from one of the base" {
  shipped: List<Text> = ["message A \{ bool a = 1; }", "message B \{ bool b = 1; }"]
  expect is_refused(
    answer("message N \{ bool a = 1; }", shipped, fix_of: 0),
    "N is new, but looks like A.",
  )
  expect is_refused(
    answer("package p; message A \{}", shipped, fix_of: 0),
    "p.A is new, but looks like A.",
  )
  expect answer("message N \{ bool b = 1; message M \{ bool b = 1; } }", shipped, fix_of: 0) == []
  expect answer("package p; message B \{}", shipped, fix_of: 0) == []
}

test "a nested message that's renamed without a mark is numbered, with a warning" with scenarios {
  shipped = proto3(
    `|message Status {|  message Wheel {|    uint32 pressure = 1;|    uint32 heat = 2;|  }|}`
  )
  edited = shipped.replace("Wheel", "Tire").replace("= 2;", "= 2;\n    bool flat;")
  expect_run(
    [shipped],
    edited,
    reported([
      "4: warning: Status.Tire is new, but looks like Status.Wheel. "
        + "If it was renamed, mark it @renamed-from .Status.Wheel",
      "7: Status.Tire.flat = 16: new field",
    ]),
    edited.replace("flat;", "flat = 16;"),
  )
}
