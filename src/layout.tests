// Tries rule 7 on files of any layout. It writes a shipped file, an edited one and the exact bytes
// that the edited one should become, all at once, and without the program's parser.
import ./definitions { Source }
import ./runs { source_file }
import ./update

// What can stand between two tokens.
table Gap | text: Str {
  space   | " "
  tabs    | "\t\t"
  lf      | "\n  "
  crlf    | "\r\n"
  block   | "/* bool x = 3; } é */"
  line    | " // reserved 4; } \"\n"
}

table Declaration | words: Str {
  scalar          | "int32"
  optional        | "optional bytes"
  named           | "repeated . car . Wheel"
  map             | "map < string , Wheel >"
}

// Statements that look as if they had fields or numbers. Each # becomes a number of its own.
table Noise | words: Str {
  empty     | ";"
  text      | `option ( a ) . b = "};bool\"x=1;//" '/*' ;`
  aggregate | `option ( a ) = { reserved : 1 b { c : 2 } } ;`
  float     | "option a = -1.5e-3 ;"
  enum      | `local enum E# { V = 0 ; reserved 1 ; }`
  extension | `extend Other { bool e# = 100# ; }`
  name      | `reserved "a" , "b" ;`
  numbers   | "reserved 9000# to 9000# ;"
  range     | "extensions 8000# [ verification = UNVERIFIED ] ;"
}

type Written = right | hexadecimal | missing | zero | wrong
type Ending = same_line | lf | crlf

type Value = value(Written, is_negative: Bool, has_options: Bool) | deleted_value

type Item =
  | field(Declaration, Written, has_options: Bool)
  | oneof(Written)
  | deleted_field
  | enum(List<Value>, opening: Ending, closing: Ending)
  | noise(Noise)
  | open_message(Ending)
  | open_group(Written, Ending)
  | close(Ending)

// `indent` is what the message's new reservations should have.
data Open { indent: Text, deleted: List<Int> = [] }

type Writer {
  gaps: List<Gap>,
  gap_count: Size = 0,
  last_number: Int = 0,
  open: List<Open> = [],
  shipped: Text = "",
  edited: Text = "",
  expected: Text = "",
}

fn Writer.add(edit self, text: Str) { @add_each(text, text, text) }

fn Writer.add_each(edit self, shipped: Str, edited: Str, expected: Str) {
  @shipped.add(shipped)
  @edited.add(edited)
  @expected.add(expected)
}

fn Writer.gap(edit self) -> Text {
  @gap_count += 1
  @gaps[@gap_count % @gaps.size].text
}

fn Writer.add_words(edit self, words: Str) {
  for word in words.words() { @add(@gap() + word) }
}

fn Writer.add_number(edit self, written: Written) {
  number = @last_number
  right = " = {number}"
  equals = "{@gap()}={@gap()}"
  match written {
    :right => @add("={number}")
    :hexadecimal => @add_each(right, "{equals}0x{number.hex(4)}", "{equals}0x{number.hex(4)}")
    :missing => @add_each(right, "", right)
    :zero => @add_each(right, "{equals}0", "{equals}{number}")
    :wrong => @add_each(right, "{equals}{number + 9}", "{equals}{number}")
  }
}

fn Writer.add_item(edit self, item: Item) {
  @last_number += 1
  number = @last_number
  match item {
    :field(declaration, written, has_options) => {
      @add_words("{declaration.words} f{number}")
      @add_number(written)
      @add_words(if has_options { `[ default = 7 , ( a ) = "];" ] ;` } else { ";" })
    }
    :oneof(written) => {
      @add_words("oneof o{number} \{")
      @add_item(:field(:scalar, written, false))
      @add_words("}")
    }
    :deleted_field => {
      @shipped.add(" bool f{number} = {number};")
      @open[@open.size - 1].deleted.push(number)
    }
    :enum(values, opening, closing) => {
      @add_words("enum E{number}")
      @open_body(opening)
      for value in values { @add_value(value) }
      @close_body(closing)
    }
    :noise(noise) => @add_words(noise.words.replace("#", "{number}"))
    :open_message(ending) => {
      @add_words("message M{number}")
      @open_body(ending)
    }
    :open_group(written, ending) => {
      @add_words("optional group G{number}")
      @add_number(written)
      @open_body(ending)
    }
    :close(ending) => if @open.size > 1 { @close_body(ending) }
  }
}

fn Writer.add_value(edit self, value: Value) {
  @last_number += 1
  :value(written, is_negative, has_options) = value else {
    @shipped.add(" f{@last_number} = {@last_number};")
    @open[@open.size - 1].deleted.push(@last_number)
    return
  }

  @add_words("f{@last_number}")
  if is_negative { @add_negative_number(written) } else { @add_number(written) }
  @add_words(if has_options { `[ ( a ) = -7 , ( b ) = "];" ] ;` } else { ";" })
}

fn Writer.add_negative_number(edit self, written: Written) {
  number = @last_number
  right = " = -{number}"
  (before, after) = (@gap(), @gap())
  match written {
    :right => @add("=-{number}")
    :hexadecimal => @add("={before}-{after}0x{number.hex(4)}")
    :missing => @add_each(right, "", right)
    :zero => @add_each(right, "={before}0", "={before}-{number}")
    :wrong => @add_each(right, "={before}-{after}{number + 9}", "={before}{after}-{number}")
  }
}

table line_end(ending: Ending) -> Str {
  :same_line => ""
  :lf        => "\n"
  :crlf      => "\r\n"
}

fn Writer.open_body(edit self, ending: Ending) {
  @add("\{{line_end(ending)}\t;")
  @open.push(Open { indent: if ending == :same_line { "   " } else { "\t" } })
}

fn Writer.close_body(edit self, ending: Ending) {
  body = @open.pop() else panic("no message is open")
  if ending == :same_line {
    @add(" ")
    for number in body.deleted { @expected.add("reserved {number}; /* was f{number} */ ") }
    @add("}")
    return
  }

  @add(line_end(ending))
  for number in body.deleted {
    @expected.add("{body.indent}reserved {number};  // was f{number}{line_end(ending)}")
  }

  @add(" }")
}

// The file begins with a byte-order mark, and ends with a comment that isn't UTF-8.
fn file_with(text: Str) -> Source {
  var bytes: List<u8> = [0xef, 0xbb, 0xbf]
  bytes.extend("{text} // 20 ")
  bytes.push(0xb0)
  source_file(bytes)
}

test "only numbers and reservations change, in any layout" (
  items: List<Item>,
  gaps: List<Gap>,
  ending: Ending,
) {
  var writer = Writer { gaps: gaps + [Gap.space] }
  writer.add_item(:open_message(ending))
  for item in items { writer.add_item(item) }
  while not writer.open.is_empty() { writer.close_body(ending) }

  releases = [definitions.parse_all([file_with(writer.shipped)])]
  expected = file_with(writer.expected)
  expect update.run([file_with(writer.edited)], releases)[0].bytes == expected.bytes
  expect update.run([expected], releases)[0].bytes == expected.bytes
}
