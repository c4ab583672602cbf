// Helpers for the tests that make whole runs on text. `fix_of` makes a run a fix of that release.
import ./definitions { Source, Tree }
import ./update

pub fn source_file(bytes: [u8], path: Str = "a.proto") -> Source { Source { path, bytes } }

// The files are named by their positions, as in 0.proto.
pub fn source_files(texts: [Str]) -> List<Source> {
  List.filled_by(texts.size, index => source_file(texts[index], "{index}.proto"))
}

// Each release is one file.
fn releases_of(texts: [Str]) -> List<Tree> {
  texts.map(text => definitions.parse_all(source_files([text])))
}

// Returns the first file's new text and its report. It also checks that nothing would change in a
// second run, with the releases in either order, or once the new text has shipped too.
pub fn updated(edited: [Str], shipped: [Str] = [], fix_of: Size? = none) -> (Text, List<Text>) {
  releases = releases_of(shipped)
  outcomes = update.run(source_files(edited), releases, fix_of)
  texts = outcomes.map(outcome => outcome.bytes.utf8_lossy())
  saved = source_files(texts.map(text => text[..]))
  _ = run_again(saved, releases, fix_of)
  _ = run_again(saved, releases.reversed(), fix_of.map(at => releases.size - 1 - at))
  report =
    run_again(saved, releases + [definitions.parse_all(saved)], fix_of.map(_ => releases.size))

  // A fix of this fix has nothing to say either.
  expect fix_of is none or report == []
  (texts[0], outcomes[0].report)
}

// Expects a run to change nothing, and returns its report. A refusal here mustn't reach a test that
// would take it for the first run's.
fn run_again(saved: [Source], releases: [Tree], fix_of: Size?) -> List<Text> {
  outcomes = update.run(saved, releases, fix_of) catch e { panic("a second run was refused: {e}") }
  expect outcomes.map(outcome => outcome.bytes) == saved.map(source => source.bytes)
  outcomes.flat_map(outcome => outcome.report)
}

pub fn refusal_of(edited: [Str], shipped: [Str] = []) -> Text {
  _ = updated(edited, shipped) catch e { return "{e}" }
  "not refused"
}

// Returns the lines of one file's report, or else "refused: " and the reason. The place is left out
// where it's the file's first line.
pub fn answer(edited: Str, shipped: [Text], fix_of: Size? = none) -> List<Text> {
  place = "0.proto:1: "
  (_, lines) = updated([edited], shipped.map(text => text[..]), fix_of) catch e {
    return ["refused: {"{e}".trim_prefix(place)}"]
  }

  lines.map(line => "{line.trim_prefix(place)}")
}

// Whether an answer is a refusal whose reason begins this way.
pub fn is_refused(lines: [Text], start: Str) -> Bool {
  lines is [line] and line.starts_with("refused: {start}")
}

// Takes the bodies of a message A, and returns the answer.
pub fn field_changes(edited: Str, shipped: [Str], fix_of: Size? = none) -> List<Text> {
  answer("message A \{ {edited} }", shipped.map(body => "message A \{ {body} }"), fix_of)
}

// Takes the bodies of an enum E, and returns the answer. A ~ in a body stands for `@renamed-from`,
// as in `B; ~A`.
pub fn value_changes(edited: Str, shipped: [Str] = [], fix_of: Size? = none) -> List<Text> {
  answer(enum_with(edited), shipped.map(enum_with), fix_of)
}

fn enum_with(body: Str) -> Text {
  words = body.words().map(word => {
    if word.strip_prefix("~") is some(name) { "/* @renamed-from {name} */" } else { "{word}" }
  })

  "enum E \{ {words.join(" ")} }"
}

// Takes the bodies of a message A, and returns the reason for its refusal.
pub fn refusal_in_a(edited: Str, shipped: [Str]) -> Text {
  [line] = field_changes(edited, shipped) else return "not refused"
  line.strip_prefix("refused: ") else "not refused"
}

// These two fix the first release. The enum also has a 0, and allows aliases.
pub fn fixed_fields(edited: Str, shipped: [Str]) -> List<Text> {
  field_changes(edited, shipped, fix_of: 0)
}

pub fn fixed_values(edited: Str, shipped: [Str]) -> List<Text> {
  start = "option allow_alias = true; Z = 0;"
  bodies = shipped.map(body => "{start} {body}")
  value_changes("{start} {edited}", bodies.map(body => body[..]), fix_of: 0)
}
