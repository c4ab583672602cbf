// Reads the messages and enums of a .proto file, whose fields and values may lack their numbers.
// What has no bearing on numbers, such as services and most options, is passed over.
import ./marks { Marks, Tag }
import ./numbers { Range, max_value, min_value }
import ./tokens { Problem, Token }
import ./types { Kind }

// Messages and enums have their full names, as in vehicle.Status.Wheel, and nested ones are listed
// after their parents.
pub data File {
  package: Text = "",
  package_line: Int = 1,
  former_packages: List<Text> = [],
  imports: List<Import> = [],
  messages: List<Message> = [],
  enums: List<Enum> = [],
  extensions: List<Extension> = [],
  // These don't stop the file from being read, since a shipped one can't be mended.
  mark_problems: List<Problem> = [],
}

pub fn File.declared(self, kind: Kind) -> [Message] {
  if kind is :message { @messages } else { @enums }
}

pub data Import { path: Text, is_public: Bool }

// An enum is held as a message whose fields are its values. They all have the type int32.
pub type Enum = Message

pub data Message {
  kind: Kind,
  name: Text,
  line: Int,
  former_names: List<Text> = [],
  is_not_renamed: Bool = false,
  allows_aliases: Bool = false,
  // These include the fields of its oneofs.
  fields: List<Field> = [],
  reserved: List<Range> = [],
  extensions: List<Range> = [],
  // These are byte offsets. The body starts at the token after the opening brace.
  body_start: Size,
  closing_brace: Size = 0,
}

pub data Field {
  name: Text,
  line: Int,
  shape: Shape,
  // The type of each value, as it's written.
  type_name: Text,
  is_group: Bool,
  is_required: Bool,
  marks: Marks,
  number: Int?,
  // Where the number's digits are written. If there are none, both are the end of the name.
  number_start: Size,
  number_end: Size,
  // Where a negative value's sign is. A comment may stand between that and the digits.
  minus_sign: Size? = none,
}

// A field in an `extend` block. `scope` is the full name of the message or package that has the
// block, and `extended` is the name after `extend`, as it's written.
pub data Extension { scope: Text, extended: Text, field: Field }

pub type Shape = single | repeated | map(key: Text)

// A block that's open. `message` is the position of the message that it is or is in, if any.
type Block { kind: BlockKind, name: Text, message: Size?, line: Int }
type BlockKind = message | oneof | extend

type Parser {
  source: [u8],
  tokens: List<Token>,
  marks: marks.Reader,
  at: Size = 0,
  open: List<Block> = [],
  file: File = File {},
}

pub fn parse(source: [u8]) -> File {
  (all_tokens, comments) = tokens.split(source)
  reader = marks.Reader(comments, all_tokens)
  var parser = Parser { source, tokens: all_tokens, marks: reader }
  while parser.peek().kind is not :end { parser.statement() }
  if parser.open.last() is some(block) { fail unclosed(block.line) }

  parser.file.mark_problems = parser.marks.finish() + parser.file.messages.filter_map(contradiction)
  var file = take parser.file

  // The package may be declared below the messages.
  for edit message in file.messages { message.name = qualified(file.package, message.name) }
  for edit each in file.enums { each.name = qualified(file.package, each.name) }
  for edit each in file.extensions {
    each.scope = if each.scope.is_empty() {
      file.package
    } else {
      qualified(file.package, each.scope)
    }
  }

  file
}

fn contradiction(message: Message) -> Problem? {
  if not message.is_not_renamed or message.former_names.is_empty() { return none }
  Problem {
    line: message.line,
    message: "a message can't have both @not-renamed and @renamed-from",
  }
}

pub fn qualified(scope: Str, name: Str) -> Text {
  if scope.is_empty() { name } else { "{scope}.{name}" }
}

pub fn parent_of(name: Str) -> Str { name[..name.find_last('.') else 0] }

pub fn last_part(name: Str) -> Str { name[parent_of(name).size..].trim_prefix(".") }

fn unclosed(line: Int) -> Problem { Problem { line, message: "this bracket is never closed" } }

fn Parser.statement(edit self) {
  if @eat(";") { return }
  if @peek().text is "export" | "local" and @peek(1).text is "message" | "enum" { @at += 1 }
  is_top = @open.is_empty()
  start = @at
  match @peek().text {
    "option" => @skip_option()
    "message" => {
      @at += 1
      @open_message(@word("a message's name"))
      @mark_opened_message(@marks.marks_of(start, @at, [:renamed_from, :not_renamed]))
    }
    "enum" => @enum(start)
    "extend" => @open_block(:extend)
    _ if is_top => @top_statement()
    "}" => @close_block()
    "oneof" if @member_of() is not none => @open_block(:oneof)
    "reserved" | "extensions" => @message_ranges()
    else => @field()
  }
}

fn Parser.top_statement(edit self) {
  start = @at
  if @eat("package") {
    @file.package_line = @peek().line
    @file.package = @dotted_name("a package's name")
    @require_token(";")
    @file.former_packages = @former_names(start, @at)
  } else if @eat("syntax") or @eat("edition") {
    _ = @eat("=")
    _ = @strings()
    @require_token(";")
  } else if @eat("import") {
    is_public = @eat("public")
    is_only_for_options = @eat("option")
    _ = @eat("weak")
    path = @strings()
    if not is_only_for_options { @file.imports.push(Import { path, is_public }) }
    @require_token(";")
  } else if @eat("service") {
    _ = @word("a service's name")
    @skip_brackets("\{", "}")
  } else {
    fail @expected("a definition")
  }
}

fn Parser.former_names(edit self, start: Size, end: Size) -> List<Text> {
  @marks.marks_of(start, end, [:renamed_from]).former_names
}

fn Parser.mark_opened_message(edit self, found: Marks) {
  edit message = @file.messages[@file.messages.size - 1]
  message.former_names = found.former_names
  message.is_not_renamed = found.is_not_renamed
}

// Returns the position of the message that a field here would belong to. An extension has none.
fn Parser.member_of(self) -> Size? {
  block = try @open.last()
  if block.kind is :extend { none } else { block.message }
}

fn Parser.nested(self, name: Str) -> Text {
  some(parent) = @open.last()?.message else return name
  qualified(@file.messages[parent].name, name)
}

fn Parser.open_message(edit self, name: Token) {
  @require_token("\{")
  @file.messages.push(Message {
    kind: :message,
    name: @nested(name.text),
    line: name.line,
    body_start: @peek().start,
  })

  @open.push(Block {
    kind: :message,
    name: name.text,
    message: @file.messages.size - 1,
    line: name.line,
  })
}

fn Parser.open_block(edit self, kind: BlockKind) {
  line = @next().line
  name = @dotted_name("a name")
  @require_token("\{")
  @open.push(Block { kind, name, message: @open.last()?.message, line })
}

fn Parser.close_block(edit self) {
  brace = @next()
  some(Block { kind: :message, message: some(index), line, .. }) = @open.pop() else return
  @file.messages[index].closing_brace = brace.start

  // A message may end on its first line.
  if brace.line == line and @marks.marks_of(@at - 1, @at, [:not_renamed]).is_not_renamed {
    @file.messages[index].is_not_renamed = true
  }
}

fn Parser.field(edit self) {
  start = @at
  line = @peek().line
  var shape = if @eat("repeated") { Shape.repeated } else { Shape.single }
  has_required_label = shape is :single and not @eat("optional") and @eat("required")
  var type_name = @dotted_name("a field")
  if type_name == "map" and @eat("<") {
    shape = :map(@word("a key's type").text)
    @require_token(",")
    type_name = @dotted_name("a value's type")
    @require_token(">")
  }

  name = @word("a field's name")
  var number: Int? = none, number_start = name.end, number_end = name.end
  if @eat("=") {
    number_start = @peek().start
    number_end = @peek().end
    number = @integer(:message)
  }

  options_start = @at
  if @peek().text == "[" { @skip_brackets("[", "]") }
  is_required = has_required_label or says_required(@tokens[options_start..@at])

  // A group declares a message, and a field of that type with the same name in lower case.
  is_group = type_name == "group" and @peek().text == "\{"
  block = copy (@open.last() else panic("a field is only read inside a block"))
  if is_group { @open_message(name) } else { @require_token(";") }
  var allowed: List<Tag> = [:renamed_from]
  if block.kind is not :extend { allowed.push(:frequent) }
  if is_group { allowed.push(:not_renamed) }
  var field_marks = @marks.marks_of(start, @at, allowed)
  if is_group {
    @mark_opened_message(field_marks)
    field_marks.former_names = field_marks.former_names.map(former => group_field_name(former))
  }

  @add_field(block, Field {
    name: if is_group { group_field_name(name.text) } else { name.text },
    type_name: if is_group { name.text } else { type_name },
    line,
    shape,
    is_group,
    is_required,
    marks: field_marks,
    number,
    number_start,
    number_end,
  })
}

// A file with an edition says it by an option, in place of the label.
fn says_required(options: [Token]) -> Bool {
  at = options.find_where(token => token.text == "field_presence") else return false
  options.get(at + 2)?.text == "LEGACY_REQUIRED"
}

fn Parser.add_field(edit self, block: Block, take field: Field) {
  if block.kind is not :extend {
    @file.messages[block.message else panic("a oneof is in a message")].fields.push(field)
    return
  }

  if field.number is none {
    fail Problem {
      line: field.line,
      message: "the extension {field.name} has to be numbered by hand",
    }
  }

  scope: Text = if block.message is some(index) { @file.messages[index].name } else { "" }
  @file.extensions.push(Extension { scope, extended: block.name, field })
}

fn group_field_name(group: Str) -> Text { last_part(group).lower_ascii() }

// `start` is the position of the declaration's first token.
fn Parser.enum(edit self, start: Size) {
  @at += 1
  name = @word("an enum's name")
  @require_token("\{")
  var declared = Enum {
    kind: :enum,
    name: @nested(name.text),
    line: name.line,
    former_names: @former_names(start, @at),
    body_start: @peek().start,
  }

  while @peek().text != "}" {
    match @peek().text {
      _ if @peek().kind is :end => fail unclosed(name.line)
      ";" => @at += 1
      "option" => {
        if @peek(1).text == "allow_alias" { declared.allows_aliases = @peek(3).text == "true" }
        @skip_option()
      }
      "reserved" => declared.reserved.append(@ranges(:enum))
      else => declared.fields.push(@value())
    }
  }

  declared.closing_brace = @next().start
  @file.enums.push(declared)
}

fn Parser.value(edit self) -> Field {
  start = @at
  name = @word("a value's name")
  var number: Int? = none, number_start = name.end, number_end = name.end, minus_sign: Size? = none
  if @eat("=") {
    if @peek().text == "-" { minus_sign = @peek().start }
    digits = @peek(if minus_sign is none { 0 } else { 1 })
    number_start = digits.start
    number_end = digits.end
    number = @integer(:enum) catch _ { none }
    if not (number is some(written) and min_value <= written <= max_value) {
      fail Problem {
        line: name.line,
        message: "{name.text}'s number has to be from {min_value} to {max_value}",
      }
    }
  }

  if @peek().text == "[" { @skip_brackets("[", "]") }
  @require_token(";")
  Field {
    name: name.text,
    line: name.line,
    shape: :single,
    type_name: "int32",
    is_group: false,
    is_required: false,
    marks: @marks.marks_of(start, @at, [:renamed_from], is_value: true),
    number,
    number_start,
    number_end,
    minus_sign,
  }
}

fn Parser.message_ranges(edit self) {
  index = @member_of() else fail @expected("a field")
  is_reserved = @peek().text == "reserved"
  ranges = @ranges(:message)
  edit message = @file.messages[index]
  if is_reserved { message.reserved.append(ranges) } else { message.extensions.append(ranges) }
}

// Reads a `reserved` or an `extensions` statement.
fn Parser.ranges(edit self, kind: Kind) -> List<Range> {
  is_reserved = @next().text == "reserved"
  var ranges = List<Range>()
  loop {
    if is_reserved and @peek().kind is :string | :word {
      @at += 1  // A reserved name.
    } else {
      ranges.push(@range(kind))
    }

    if not @eat(",") { break }
  }

  if @peek().text == "[" { @skip_brackets("[", "]") }
  @require_token(";")
  ranges
}

fn Parser.range(edit self, kind: Kind) -> Range {
  line = @peek().line
  first = @integer(kind)
  last = if not @eat("to") { first } else if @eat("max") { kind.max } else { @integer(kind) }
  if not (kind.min <= first <= last <= kind.max) {
    fail Problem { line, message: "a range has to run upward, within {kind.min} to {kind.max}" }
  }

  Range { first, last }
}

// This doesn't just skip to a semicolon: if that were missing, the next field would seem deleted.
fn Parser.skip_option(edit self) {
  while not @eat("=") {
    if @peek().kind is not :word and @peek().text is not "." | "(" | ")" { fail @expected("`=`") }
    @at += 1
  }

  if @peek().text == "\{" {
    @skip_brackets("\{", "}")
  } else if @peek().kind is :string {
    _ = @strings()
  } else {
    // A value such as -1.5e-3 is several tokens with no space between them.
    _ = @eat("-")
    var end = @peek().start
    while @peek().start == end and @peek().kind is not :end and @peek().text != ";" {
      end = @next().end
    }
  }

  @require_token(";")
}

// Joins what's between the quotes of adjacent strings. Escapes stay as they're written.
fn Parser.strings(edit self) -> Text {
  if @peek().kind is not :string { fail @expected("a string") }
  var text = ""
  while @peek().kind is :string {
    token = @next()
    text.add(@source[token.start + 1..token.end - 1].utf8_lossy())
  }

  text
}

fn Parser.skip_brackets(edit self, opening: Str, closing: Str) {
  line = @peek().line
  @require_token(opening)
  var depth = 1
  while depth > 0 {
    if @peek().kind is :end { fail unclosed(line) }
    text = @next().text
    if text == opening { depth += 1 } else if text == closing { depth -= 1 }
  }
}

fn Parser.dotted_name(edit self, what: Str) -> Text {
  var name = if @eat(".") { "." } else { "" }
  name.add(@word(what).text)
  while @eat(".") { name.add(".{@word("a name").text}") }
  name
}

fn Parser.word(edit self, what: Str) -> Token {
  if @peek().kind is not :word { fail @expected(what) }
  @next()
}

fn Parser.integer(edit self, kind: Kind) -> Int {
  is_negative = kind is :enum and @eat("-")
  number = @peek().integer() else fail @expected("a {kind.member} number")
  @at += 1
  if is_negative { -number } else { number }
}

// Past the last token, there's always the `:end` again.
fn Parser.peek(self, ahead: Size = 0) -> Token { @tokens[min(@at + ahead, @tokens.size - 1)] }

fn Parser.next(edit self) -> Token {
  @at += 1
  @tokens[@at - 1]
}

fn Parser.eat(edit self, text: Str) -> Bool {
  if @peek().text != text { return false }
  @at += 1
  true
}

fn Parser.require_token(edit self, text: Str) {
  if not @eat(text) { fail @expected("`{text}`") }
}

fn Parser.expected(self, what: Str) -> Problem {
  found = match @peek().kind {
    :end => "the end of the file"
    :string => "a string"
    :word | :number | :symbol => "`{@peek().text}`"
  }

  Problem { line: @peek().line, message: "expected {what}, but found {found}" }
}
