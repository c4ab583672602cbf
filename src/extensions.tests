// Whole runs on extensions. The first declares them in any scope, against a model of rules 1, 3
// and 5 of NOTES.md.
import server/scenarios
import ./commands { expect_refused }
import ./definitions { Source }
import ./runs { answer, is_refused, refusal_of, source_file, updated }
import ./update

type Name = a | b
type Number = Int where 100 <= it <= 101
type Extended = first | second
type Kind = int32 | int64 | wheel

// Where the extend block is. Each spells the names of types in its own way.
type Place = same_file | other_package | in_a_message

data Declared { extended: Extended, name: Name, kind: Kind, number: Number, place: Place }
data Edited { declared: Declared, mark: Name? }

fn block(declared: Declared, mark: Name?, package: Str) -> Text {
  prefix: Text = match declared.place {
    :same_file => ""
    :other_package => "{package}."
    :in_a_message => ".{package}."
  }

  kind: Text = if declared.kind == :wheel { "{prefix}Wheel" } else { declared.kind.name }
  comment = if mark is some(former) { "// @renamed-from {former.name}" } else { "" }
  "extend {prefix}{declared.extended.name} \{\n"
    + "  optional {kind} {declared.name.name} = {declared.number}; {comment}\n}\n"
}

fn files(extensions: [Edited], package: Str, package_mark: Str = "") -> List<Source> {
  var own = "package {package}; {package_mark}\nmessage Wheel \{}\n"
  for each in Extended.all { own.add("message {each.name} \{ extensions 100 to max; }\n") }
  var other = "package other; import 'own.proto';\n"
  for index, each in extensions {
    text = block(each.declared, each.mark, package)
    match each.declared.place {
      :same_file => own.add(text)
      :other_package => other.add(text)
      :in_a_message => other.add("message Scope{index} \{ {text} }\n")
    }
  }

  [source_file(own, "own.proto"), source_file(other, "other.proto")]
}

fn Declared.has_number_of(self, other: Declared) -> Bool {
  @extended == other.extended and @number == other.number
}

fn Edited.is_misread_as(self, known: Declared) -> Bool {
  is_same_field = known.name == @declared.name or known.name == @mark
  is_readable = known.kind == @declared.kind or (known.kind, @declared.kind) == (:int64, :int32)
  @declared.has_number_of(known) and not (is_same_field and is_readable)
}

type Few<T> = List<T> where it.size <= 2

test "an extension is refused just when a car could take it for another field" (
  shipped: Few<Declared>,
  edited: Few<Edited>,
  is_package_renamed: Bool,
) {
  releases = shipped.map(
    declared => definitions.parse_all(files([Edited { declared, mark: none }], "car"))
  ) + [definitions.parse_all(files([], "car"))]
  sources = if is_package_renamed {
    files(edited, "vehicle", "// @renamed-from car")
  } else {
    files(edited, "car")
  }

  is_harmful = edited.any(
    each => shipped.any(known => each.is_misread_as(known))
      or edited.count(other => other.declared.has_number_of(each.declared)) > 1
  )
  outcomes = update.run(sources, releases) catch _ {
    expect is_harmful
    return
  }

  expect not is_harmful
  expect outcomes.map(outcome => outcome.bytes) == sources.map(source => source.bytes)
}

fn extending_a(body: Str) -> Text { "message A \{ extensions 100 to max; } extend A \{ {body} }" }

test "an extension can't take a number that has shipped as another field or type" {
  shipped = extending_a("int32 speed = 100;")
  expect refusal_of([extending_a("int32 brake = 100;")], [shipped])
    == "0.proto:1: the extension brake has 100, which has shipped as speed. "
      + "If they're one field, mark it @renamed-from speed. If not, give it an unused number"
  expect refusal_of([extending_a("sint32 speed = 100;")], [shipped])
    == "0.proto:1: a car that knows the extension speed as 100 would misread its new type. "
      + "Give it an unused number"
}

test "two extensions of a message can't have one number" {
  expect refusal_of([extending_a("bool a = 100;"), `extend A { bool b = 100; }`])
    == "1.proto:1: the extensions a and b of A both have 100"
}

test "an extension can be renamed, and its mark can go once it has shipped" {
  renamed = extending_a("group B = 100 \{ /* @renamed-from Old */ bool x = 1; }")
  shipped = extending_a("group Old = 100 \{ bool x = 1; }")
  expect updated([renamed], [shipped]).0 == renamed
  unmarked = extending_a("group B = 100 \{ bool x = 1; }")
  expect updated([unmarked], [shipped, renamed]).0 == unmarked
}

test "an extension can't take a number that has shipped as an ordinary field" {
  shipped: List<Str> = [`message A { bool a = 100; }`, `message A { extensions 100 to max; }`]
  expect refusal_of([extending_a("bool b = 100;")], shipped)
    .starts_with("0.proto:1: the extension b has 100, which has shipped as a.")
}

fn extended(extensions: Str) -> Text {
  "message A \{ extensions 100 to 199; } extend A \{ {extensions} }"
}

test "in a fix, an extension of the base is compared with the base alone" {
  later = each("int64 y = 100; /* @renamed-from x */", "int32 x = 100;")
  shipped = [extended("int64 x = 100;"), extended("{later} bool z = 101;")]
  expect answer(shipped[0], shipped, fix_of: 0) == []
  expect is_refused(
    answer(extended("string x = 100;"), shipped, fix_of: 0),
    "a car that knows the extension x",
  )
  expect is_refused(
    answer(extended("bool n = 101;"), shipped, fix_of: 0),
    "the extension n has 101,",
  )
}

// The claims leave out extensions.
test "a fix's extension passes only with a type that has shipped on its number" {
  types = ["int64", "int32", "uint32", "bytes", "string"]
  (first, later, edited) = (each(types), each(types), each(types))
  is_in_base = each(false, true)
  shipped = [
    extended(if is_in_base { "{first} x = 100;" } else { "" }),
    extended("{first} x = 100;"),
    extended("{later} x = 100;"),
  ]
  lines = answer(extended("{edited} x = 100;"), shipped, fix_of: 0)
  if edited != first and edited != later {
    expect is_refused(lines, "a car that knows the extension x")
  } else if edited == later and (edited == first or (first, later) == ("int64", "int32")) {
    expect lines == []
  }
}

test "the command refuses an extension on another's shipped number" with scenarios {
  shipped = `syntax = "proto2";||message Status {|  extensions 100 to 199;|}||`
    + `extend Status {|  optional int32 speed = 100;|}|`
  expect_refused(
    [shipped.replace("|", "\n")],
    shipped.replace("|", "\n").replace("speed", "brake"),
    8,
    "the extension brake has 100, which has shipped as speed. "
      + "If they're one field, mark it @renamed-from speed. If not, give it an unused number",
  )
}
