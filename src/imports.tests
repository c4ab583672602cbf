// Whole runs in which a field's type, T, is declared both in car and in car.body.
import ./definitions { Source }
import ./update

fn file(path: Str, text: Str) -> Source { Source { path, bytes: copy text.bytes } }

fn outer() -> Source { file("outer.proto", `package car; message T {}`) }
fn inner() -> Source { file("inner.proto", `package car.body; message T {}`) }

fn door(statements: Str, type_name: Str = "T") -> Source {
  file("door.proto", "package car.body; {statements} message Door \{ {type_name} t = 1; }")
}

const imports_outer = `import "outer.proto";`
const imports_both = `import "outer.proto"; import "inner.proto";`

// The door's file comes first.
fn keeps_number(edited: [Source], shipped: [Source]) -> Bool {
  update.run(edited, [definitions.parse_all(shipped)])[0].bytes == edited[0].bytes
}

test "a new type in a file that isn't imported changes nothing" {
  expect keeps_number([door(imports_outer), outer(), inner()], [door(imports_outer), outer()])
}

test "an import that changes a field's type gives it a fresh number" {
  expect not keeps_number(
    [door(imports_both), outer(), inner()],
    [door(imports_outer), outer(), inner()],
  )
}

test "a type that depends on a file that wasn't given isn't guessed" {
  shipped = [door(imports_both, each("T", "car.T")), outer(), inner()]
  expect keeps_number([door(imports_both), outer()], shipped) fails definitions.Refusal { .. }
}
