// Whole runs, on text. A test's files are named by their positions, as in 0.proto.

fn sources(texts: [Str]) -> List<Source> {
  List.filled_by(texts.size, index => Source {
    path: "{index}.proto",
    bytes: copy texts[index].bytes,
  })
}

// Returns the first file's new text and its report. It also checks that a second run would change
// nothing.
fn updated(edited: [Str]) -> (Text, List<Text>) {
  outcomes = run(sources(edited))
  texts = outcomes.map(outcome => outcome.bytes.utf8_lossy())
  again = run(sources(texts.map(text => text[..])))
  expect again.map(outcome => outcome.bytes.utf8_lossy()) == texts
  (texts[0], outcomes[0].report)
}

fn refusal_of(edited: [Str]) -> Text {
  _ = run(sources(edited)) catch e { return "{e}" }
  "not refused"
}

test "each message has numbers of its own, which its oneofs share" {
  expect updated([
    `message A { bool a; oneof o { bool b = 16; bool c = 16; } message B { bool d; } }`,
  ]).0
    == `message A { bool a = 17; oneof o { bool b = 16; bool c = 18; } message B { bool d = 16; } }`
}

test "frequent fields get the short numbers while they last" {
  (text, lines) =
    updated([`message A { extensions 2 to 15; bool a; /* @frequent */ bool b; /* @frequent */ }`])
  expect text.contains("bool a = 1;")
  expect lines == [
    "0.proto:1: A.a = 1: new field",
    "0.proto:1: A.b = 16: new field, and no short number is left",
  ]
}

test "a misplaced mark and a full message are refused" {
  expect refusal_of(["// @frequent"])
    == "0.proto:1: @frequent has to be at the end of a field's line"
  expect refusal_of([`message A { reserved 1 to max; bool a; }`])
    == "0.proto:1: there's no number left for a"
}
