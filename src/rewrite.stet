// Writes numbers and reservations into a file's text, and leaves every other byte as it is.
import ./numbers { Range }
import ./syntax { File, Message }
import ./tokens

// What one message or enum should have: a number for each field or value, and more reservations.
pub data Numbering { numbers: List<Int>, reservations: List<Reservation> = [] }

// `note` goes in a comment, to say what the numbers were for.
pub data Reservation { range: Range, note: Text }

// Replaces the bytes from `start` to `end`.
type Splice { start: Size, end: Size, text: Text }

spec fn is_written(message: Message, numbering: Numbering) -> Bool {
  numbering.reservations.size == 0
    and every i in 0..message.fields.size { message.fields[i].number == numbering.numbers.get(i) }
}

// Returns the file's messages and then its enums, which is the order of their numberings.
fn numbered_in(file: File) -> List<Message> { file.messages + file.enums }

// `file` is what was parsed from `source`, and there's a numbering for each message and enum.
pub fn apply(source: [u8], file: File, numberings: [Numbering]) -> List<u8> {
  require numberings.size == file.messages.size + file.enums.size

  // A file that already has its numbers and reservations stays exactly as it is.
  claim if (every i in 0..numberings.size { is_written(numbered_in(file)[i], numberings[i]) }) {
    result == source
  }

  var splices = List<Splice>()
  for index, message in numbered_in(file) {
    numbering = numberings[index]
    for at, field in message.fields {
      number = numbering.numbers[at]
      if field.number == number { continue }
      text = if field.number is none { " = {number}" } else { "{number}" }
      splices.push(Splice { start: field.number_start, end: field.number_end, text })
      if field.minus_sign is some(sign) {
        splices.push(Splice { start: sign, end: sign + 1, text: "" })
      }
    }

    if not numbering.reservations.is_empty() {
      splices.push(reserving(source, message, numbering.reservations))
    }
  }

  if splices.is_empty() { return source }
  splices.sort_by_int(splice => splice.start)
  var output = List<u8>(), copied: Size = 0
  for splice in splices {
    output.extend(source[copied..splice.start])
    output.extend(splice.text)
    copied = splice.end
  }

  output.extend(source[copied..])
  if not reads_back(output, source, file, numberings) {
    panic("the new text doesn't say what was decided")
  }

  output
}

// Reservations go at the end of the message: on lines of their own if its closing brace has one.
fn reserving(source: [u8], message: Message, reservations: [Reservation]) -> Splice {
  brace = message.closing_brace
  greatest = message.kind.max
  brace_indent = indent_before(source, brace) else {
    space = if source[brace - 1] == ' ' { "" } else { " " }
    text =
      reservations.map(each => "reserved {each.range.text(greatest)}; /* {each.note} */ ").join("")
    return Splice { start: brace, end: brace, text: "{space}{text}" }
  }

  start = brace - brace_indent.size
  newline = if source[..start].ends_with("\r\n") { "\r\n" } else { "\n" }
  body_indent = if message.body_start < brace {
    indent_before(source, message.body_start)
  } else {
    none
  }

  indent = body_indent else "{brace_indent}  "
  lines = reservations.map(
    each => "{indent}reserved {each.range.text(greatest)};  // {each.note}{newline}"
  )
  Splice { start, end: start, text: lines.join("") }
}

// Returns the blanks before a token, or none if it isn't the first thing on its line.
fn indent_before(source: [u8], at: Size) -> Text? {
  last = try source[..at].find_last_where(byte => byte is not ' ' | '\t')
  if source[last] == '\n' { source[last + 1..at].utf8_lossy() } else { none }
}

// What's proved about the numbers only helps if the text that's saved has exactly those numbers,
// and says nothing else that's new.
fn reads_back(output: [u8], source: [u8], before: File, numberings: [Numbering]) -> Bool {
  after = syntax.parse(output) catch _ { return false }
  (messages, originals) = (numbered_in(after), numbered_in(before))
  if messages.size != originals.size { return false }
  for index, message in messages {
    original = originals[index]
    numbering = numberings[index]
    is_right = message.fields.map(field => field.marks) == original.fields.map(field => field.marks)
      and message.fields.filter_map(field => field.number) == numbering.numbers
      and message.reserved == original.reserved + numbering.reservations.map(each => each.range)
    if not is_right { return false }
  }

  wording(output, after, numberings) == wording(source, before, [])
}

// Returns a file's tokens and comments in order, but for the numbers of its fields and values, and
// the reservations that were `added` to each message and enum.
fn wording(source: [u8], file: File, added: [Numbering]) -> List<[u8]> {
  var number_starts = Set<Int>(), signs = Set<Int>(), added_before = Map<Int, Size>()
  for index, message in numbered_in(file) {
    added_before[message.closing_brace] = added.get(index)?.reservations.size else 0
    for field in message.fields {
      if field.number is not none { number_starts.add(field.number_start) }
      if field.minus_sign is some(sign) { signs.add(sign) }
    }
  }

  (all_tokens, comments) = tokens.split(source) catch _ { panic("it has been parsed") }
  var pieces = List<[u8]>(), next_comment: Size = 0
  for index, token in all_tokens {
    while comments.get(next_comment) is some(comment) and comment.tokens_before == index {
      pieces.push(comment.text)
      next_comment += 1
    }

    if token.text == "}" {
      for _ in 0..(added_before.get(token.start) else 0) {
        pieces.truncate(last_position(pieces, "reserved"))
      }
    }

    if token.kind is :number and number_starts.has(token.start) {
      _ = pieces.remove(last_position(pieces, "="))
    } else if not signs.has(token.start) {
      pieces.push(source[token.start..token.end])
    }
  }

  pieces
}

fn last_position(pieces: [[u8]], token: [u8]) -> Size {
  pieces.find_last_where(piece => piece == token) else panic("the parser has read that token")
}
