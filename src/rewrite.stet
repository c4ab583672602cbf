// Writes numbers and reservations into a file's text, and leaves every other byte as it is.
import ./numbers { Range }
import ./syntax { File, Message }

// What one message should have: a number for each of its fields, and some more reservations.
pub data Numbering { numbers: List<Int>, reservations: List<Reservation> = [] }

// `note` goes in a comment, to say what the numbers were for.
pub data Reservation { range: Range, note: Text }

// Replaces the bytes from `start` to `end`.
type Splice { start: Size, end: Size, text: Text }

// `file` is what was parsed from `source`, and there's a numbering for each of its messages.
pub fn apply(source: [u8], file: File, numberings: [Numbering]) -> List<u8> {
  require numberings.size == file.messages.size

  var splices = List<Splice>()
  for index, message in file.messages {
    numbering = numberings[index]
    for at, field in message.fields {
      number = numbering.numbers[at]
      if field.number == number { continue }
      text = if field.number is none { " = {number}" } else { "{number}" }
      splices.push(Splice { start: field.number_start, end: field.number_end, text })
    }

    if not numbering.reservations.is_empty() {
      splices.push(reserving(source, message, numbering.reservations))
    }
  }

  splices.sort_by_int(splice => splice.start)
  var output = List<u8>(), copied: Size = 0
  for splice in splices {
    output.extend(source[copied..splice.start])
    output.extend(splice.text)
    copied = splice.end
  }

  output.extend(source[copied..])
  if not reads_back(output, file, numberings) { panic("the new text doesn't say what was decided") }
  output
}

// Reservations go at the end of the message: on lines of their own if its closing brace has one.
fn reserving(source: [u8], message: Message, reservations: [Reservation]) -> Splice {
  brace = message.closing_brace
  brace_indent = indent_before(source, brace) else {
    space = if source[brace - 1] == ' ' { "" } else { " " }
    text = reservations.map(each => "reserved {each.range}; /* {each.note} */ ").join("")
    return Splice { start: brace, end: brace, text: "{space}{text}" }
  }

  start = brace - brace_indent.size
  newline = if source[..start].ends_with("\r\n") { "\r\n" } else { "\n" }
  body_indent = if message.body_start < brace {
    indent_before(source, message.body_start)
  } else {
    none
  }

  indent = body_indent else "{brace_indent}  "
  lines = reservations.map(each => "{indent}reserved {each.range};  // {each.note}{newline}")
  Splice { start, end: start, text: lines.join("") }
}

// Returns the blanks before a token, or none if it isn't the first thing on its line.
fn indent_before(source: [u8], at: Size) -> Text? {
  last = try source[..at].find_last_where(byte => byte is not ' ' | '\t')
  if source[last] == '\n' { source[last + 1..at].utf8_lossy() } else { none }
}

// What's proved about the numbers only helps if the text that's saved has exactly those numbers.
fn reads_back(output: [u8], before: File, numberings: [Numbering]) -> Bool {
  after = syntax.parse(output) catch _ { return false }
  if after.messages.size != before.messages.size { return false }
  for index, message in after.messages {
    original = before.messages[index]
    numbering = numberings[index]
    is_right = message.fields.map(field => field.name) == original.fields.map(field => field.name)
      and message.fields.filter_map(field => field.number) == numbering.numbers
      and message.reserved == original.reserved + numbering.reservations.map(each => each.range)
    if not is_right { return false }
  }

  true
}
