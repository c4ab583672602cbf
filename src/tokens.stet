// Splits a .proto file into tokens. It works on bytes, since old comments aren't always UTF-8.

// A mistake in a definition file, in words for its author.
pub data Problem { line: Int, message: Text }

pub type Kind = word | number | string | symbol | end

// `start` and `end` are byte offsets. A string's `text` is just a quote, since it may not be UTF-8.
pub data Token { kind: Kind, text: Str, start: Size, end: Size, line: Int }

// `text` includes its markers. `follows_token` says whether it begins on the line of a token before
// it.
pub data Comment { text: [u8], line: Int, tokens_before: Size, follows_token: Bool }

const blanks = ascii_set_where(byte => byte is ' ' | '\t' | '\r' | 0x0b | 0x0c)
const word_bytes = ascii_set_where(byte => byte.is_letter() or byte.is_digit() or byte == '_')
const byte_order_mark: [u8; 3] = [0xef, 0xbb, 0xbf]

// The last token is always an `:end`.
pub fn split(source: [u8]) -> (List<Token>, List<Comment>) {
  var tokens = List<Token>(), comments = List<Comment>(), line = 1
  var at: Size = if source.starts_with(byte_order_mark) { byte_order_mark.size } else { 0 }
  loop {
    start = source.skip(at, blanks)
    byte = source.get(start) else break
    rest = source[start..]
    if byte == '\n' {
      line += 1
      at = start + 1
    } else if comment_size(rest, line) is some(size) {
      text = rest[..size]
      follows_token = tokens.last()?.line == line
      comments.push(Comment { text, line, tokens_before: tokens.size, follows_token })
      line += text.count(each => each == '\n')
      at = start + size
    } else {
      (kind, size) = measure(rest, line)
      text = if kind is :string { "\"" } else { rest[..size].utf8() else panic("it's ASCII") }
      at = start + size
      tokens.push(Token { kind, text, start, end: at, line })
    }
  }

  tokens.push(Token { kind: :end, text: "", start: source.size, end: source.size, line })
  (tokens, comments)
}

// Returns none if `rest` doesn't begin with a comment.
fn comment_size(rest: [u8], line: Int) -> Size? {
  if rest.starts_with("//") { return rest.find_or_end('\n') }
  inside = try rest.strip_prefix("/*")
  size = inside.find_bytes("*/") else fail Problem { line, message: "this comment never ends" }
  size + 4
}

// Returns the kind and the size of the token that `rest` begins with.
fn measure(rest: [u8], line: Int) -> (Kind, Size) {
  match rest[0] {
    '0'..='9' => (:number, rest.skip(0, word_bytes))
    'a'..='z' | 'A'..='Z' | '_' => (:word, rest.skip(0, word_bytes))
    '"' | '\'' => (:string, string_size(rest, line))
    '!'..='~' => (:symbol, 1)
    else => fail Problem { line, message: "unexpected byte 0x{rest[0].hex(2)}" }
  }
}

fn string_size(rest: [u8], line: Int) -> Size {
  var is_escaped = false
  for at in 1..rest.size {
    if rest[at] == '\n' { break }
    if rest[at] == rest[0] and not is_escaped { return at + 1 }
    is_escaped = rest[at] == '\\' and not is_escaped
  }

  fail Problem { line, message: "this string never ends" }
}

// Reads a decimal, hexadecimal or octal integer. Returns none for anything else, or if it's huge.
pub fn Token.integer(self) -> Int? {
  if @kind is not :number { return none }
  digits = if @text.starts_with("0x") or @text.starts_with("0X") {
    @text[2..].parse_digits(16)
  } else {
    @text.parse_digits(if @text.starts_with("0") { 8 } else { 10 })
  }

  Int.of(try digits)
}
