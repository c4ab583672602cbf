import ./runs { source_file }
import ./tokens

fn tree_of(texts: [Str]) -> Tree { definitions.parse_all(texts.map(text => source_file(text))) }

// Returns the types of the first message's fields.
fn types_in(edited: Tree, releases: [Tree]) -> List<FieldType> {
  message = edited.definitions[0].file.messages[0]
  catalog = Catalog(edited, Releases { all: releases })
  message.fields.map(field => catalog.type_of(edited, message.name, field))
}

test "the innermost declaration of a name wins" {
  edited = tree_of([
    `package car.body; message A { T a; .car.T b; repeated car.T c; map<bool, A.T> d; enum T {} }`,
    `package car; message T {}`,
  ])
  inner = Value.named("car.body.A.T", :enum)
  outer = Value.named("car.T", :message)
  expect types_in(edited, [])
    == [:single(inner), :single(outer), :repeated(outer), :map(:scalar(:bool), inner)]
}

test "a type from a file that wasn't given is looked for in the releases" {
  edited = tree_of([`package car; message A { T a; google.protobuf.Any b; }`])
  release = tree_of([`package car; message A { message T {} } message T {}`])
  expect types_in(edited, [release])
    == [:single(:named("car.T", none)), :single(:named("google.protobuf.Any", none))]
}

test "a name can't be declared twice" {
  expect tree_of([`message A {}`, `enum A {}`]) fails definitions.Refusal { .. }
}

test "two values of an enum can't have one name" {
  expect tree_of([`enum E { A = 0; A = 1; }`]) fails definitions.Refusal {
    problem: tokens.Problem { message: "E has two values named A", .. },
    ..,
  }
}
