// Tells a declaration that's commented out from ordinary words. The grammar alone can't, since
// `in percent;` is a valid field. There are two guesses, because a mistake costs more in one place.
//
// - `is_code_line` is for a line with no live code on it, where a mark isn't expected. One sign of
//   code is enough to have its marks passed over in silence, as if the line had been deleted.
// - `has_declaration` is for what comes before the mark of a live declaration, where ordinary words
//   are common, as in `0 when parked; // @frequent`. A wrong guess there refuses a good mark or
//   gives a field another's number, so it looks closer, and takes two signs of code.
import ./types { Scalar }

const symbols: [Str; 11] = ["//", "/*", "*/", ";", ":", "=", "[", "\{", "}", "<", ">"]
const declaration_ends = ascii_set(";\{")
const name_ends = ascii_set(";\{[")
const name_bytes = ascii_set_where(byte => byte.is_letter() or byte.is_digit() or byte is '_' | '.')

// What comes after a declaration's name.
data Tail { is_numbered: Bool, has_comment: Bool, opens_block: Bool }

// What a declaration's name and the words before it show.
data Head { stands_alone: Bool, looks_like_code: Bool }

// Whether a line of a comment is a declaration that has a comment of its own.
pub fn is_code_line(line: Str) -> Bool {
  line.split_in(declaration_ends)[1..].any(rest => rest.trim_start().starts_with("/"))
}

// `type_names` are the words in the file's live code that begin with a capital.
pub fn has_declaration(comment: Str, type_names: Set<Text>, is_in_enum: Bool) -> Bool {
  if comment.find_in(name_ends) is none { return false }
  var spaced = comment.replace("\n", " * ")
  for symbol in symbols { spaced = spaced.replace(symbol, " {symbol} ") }
  words = spaced.words().list()
  for at, name in words {
    if not is_name(name) { continue }
    tail = tail_in(words[at + 1..]) else continue
    head =
      typed_head(words[..at], tail, type_names) else value_head(words[..at], name, tail, is_in_enum)
    signs = [head.stands_alone, head.looks_like_code, tail.is_numbered, tail.has_comment]
    if signs.count(is_there => is_there) >= 2 { return true }
  }

  false
}

fn is_name(word: Str) -> Bool {
  word.skip(0, name_bytes) == word.size and not word[0].is_digit()
}

fn tail_in(words: [Str]) -> Tail? {
  is_numbered = words is ["=", number, ..] and number.trim_prefix("-").get(0) is some('0'..='9')
  rest = if is_numbered { words[2..] } else { words }
  if rest is not [";" | "\{" | "[", ..] { return none }
  end = rest.find_where(word => word is ";" | "\{")
  Tail {
    is_numbered,
    has_comment: end is some(at) and rest.get(at + 1) is some("//" | "/*" | "*/"),
    opens_block: rest[0] == "\{",
  }
}

// Returns none unless the words `before` a name end with a type or a keyword.
fn typed_head(before: [Str], tail: Tail, type_names: Set<Text>) -> Head? {
  kind = try before.last()
  if kind == ">" {
    start = try before.find_last_where(word => word == "map")
    return Head { stands_alone: ends_a_statement(before[..start]), looks_like_code: true }
  }

  if not is_name(kind) { return none }
  has_label = before.last_items(2) is ["optional" | "required" | "repeated", _]
  is_type = Scalar.from_name(kind) is not none
    or type_names.has(kind)
    or kind.trim_suffix(".").has('.')
    or (kind[0] is 'A'..='Z' and (tail.is_numbered or tail.has_comment))
  is_keyword = kind == "package" or (tail.opens_block and kind is "message" | "enum" | "group")
  Head {
    stands_alone: ends_a_statement(before[..before.size - (if has_label { 2 } else { 1 })]),
    looks_like_code: has_label or is_type or is_keyword,
  }
}

// An enum's value has no type, and is in capitals by custom. So `max = 250;` is just words.
fn value_head(before: [Str], name: Str, tail: Tail, is_in_enum: Bool) -> Head {
  looks_like_code = name == name.upper_ascii() and (tail.is_numbered or is_in_enum)
  Head {
    stands_alone: ends_a_statement(before) and (looks_like_code or tail.has_comment),
    looks_like_code,
  }
}

fn ends_a_statement(words: [Str]) -> Bool {
  words.last() is none | some("//" | "/*" | "*/" | "/" | "*" | ";" | ":" | "\{" | "}")
}
