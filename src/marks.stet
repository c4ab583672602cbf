// Marks are what an author tells this program, in a comment at the end of a declaration's line.
// A comment on the line above doesn't count: if its field were deleted, it would mark the next one.
import ./commented_out
import ./tokens { Comment, Problem, Token }

pub data Marks {
  is_frequent: Bool = false,
  former_names: List<Text> = [],
  is_not_renamed: Bool = false,
}

type Mark = frequent | renamed_from(Text) | not_renamed

// The word that begins a mark.
pub table Tag  | usage: Str                 | placement: Str {
  frequent     | "@frequent"                | "@frequent has to be at the end of a field's line"
  renamed_from | "@renamed-from and a name" | "@renamed-from has to be at the end of the line that has the new name"
  not_renamed  | "@not-renamed"             | "@not-renamed has to be at the end of a message's first line"
}

table tag_of(mark: Mark) -> Tag {
  :frequent        => :frequent
  :renamed_from(_) => :renamed_from
  :not_renamed     => :not_renamed
}

// `line` is where the mark's comment begins, and `tokens_before` is how many tokens come before it.
// `lead` has the comments from the last of those up to the mark.
type Placed { mark: Mark, line: Int, tokens_before: Size, lead: Text }

// Hands out a file's marks to its declarations, which have to ask in order.
pub type Reader {
  waiting: Deque<Placed> = Deque(),
  problems: List<Problem> = [],
  type_names: Set<Text> = Set(),
}

const punctuation = ascii_set("/*!<(),.;:")
const quotes = ascii_set("\"'`")
const tag_bytes = ascii_set_where(byte => byte.is_letter() or byte == '-')

pub fn Reader.new(comments: [Comment], code: [Token]) -> Reader {
  var reader = Reader {}, first: Size = 0
  for index, comment in comments {
    if comment.tokens_before != comments[first].tokens_before { first = index }
    text = comment.text
    if text.has('@') or text.contains("renamed-from") or text.contains("not-renamed") {
      reader.read(comment, earlier: comments[first..index])
    }
  }

  if reader.waiting.is_empty() { return reader }
  for token in code {
    if token.text.get(0) is some('A'..='Z') { reader.type_names.add(token.text) }
  }

  reader
}

// Reads the marks of a comment that follows code, and refuses those of any other. `earlier` are the
// comments between the last token and this one.
fn Reader.read(edit self, comment: Comment, earlier: [Comment]) {
  text = comment.text.utf8_lossy()
  var attached = ""
  for offset, line in text.split('\n').list() {
    is_beside_code = comment.follows_token and offset == 0
    if not is_beside_code and commented_out.is_code_line(line) {
      // Blanks hide the line's marks but keep its size, since `read_marks` finds each mark's `lead`
      // by its offset in the comment itself.
      attached.add("{" ".repeat(line.size)}\n")
    } else if comment.follows_token {
      attached.add("{line}\n")
    } else {
      @refuse_strays(line, comment.line + offset)
    }
  }

  if comment.follows_token { @read_marks(attached, comment, earlier) }
}

fn words_in(text: Str) -> List<Str> {
  text.words().filter(word => not word.trim_chars(punctuation).is_empty())
}

// `text` is the comment's, with blanks in place of the lines that don't count.
fn Reader.read_marks(edit self, text: Str, comment: Comment, earlier: [Comment]) {
  words = words_in(text)
  var end: Size = 0
  for index, written in words {
    end += (text[end..].find_bytes(written) else panic("it's the next word")) + written.size
    word = written.trim_chars(punctuation)
    mark = if word == "@frequent" {
      Mark.frequent
    } else if word == "@not-renamed" {
      Mark.not_renamed
    } else if word == "@renamed-from" and words.get(index + 1) is some(name) {
      Mark.renamed_from(name_in(name))
    } else {
      // To pass over a misspelled mark would cost the field its number.
      if tag_like(word, words.get(index + 1)) is some(tag) {
        @problems.push(Problem { line: comment.line, message: "expected {tag.usage}" })
      }

      continue
    }

    lead = earlier.map(each => each.text.utf8_lossy()).join("") + comment.text.utf8_lossy()[..end]
    @waiting.push_back(Placed {
      mark,
      line: comment.line,
      tokens_before: comment.tokens_before,
      lead,
    })
  }
}

// On a line of its own, a tag is only allowed as prose: in quotes, or in the flow of a sentence.
fn Reader.refuse_strays(edit self, text: Str, line: Int) {
  words = words_in(text)
  for index, word in words {
    tag = tag_like(word, words.get(index + 1)) else continue
    follows_word = index > 0 and words[index - 1] == words[index - 1].trim_chars(punctuation)
    ends_line = match tag {
      :frequent | :not_renamed => index + 1 == words.size and not word.ends_with(".")
      :renamed_from => index + 2 == words.size
    }

    is_prose =
      word.find_in(quotes) is not none or (follows_word and word.starts_with("@") and not ends_line)
    if not is_prose { @problems.push(Problem { line, message: tag.placement }) }
  }
}

// Returns the tag that a word has, allowing for capitals, one typo and anything run into it.
fn tag_like(word: Str, next: Str?) -> Tag? {
  lower = word.lower_ascii()
  for rest in lower.split('@').list()[1..] {
    name = rest[..rest.skip(0, tag_bytes)]
    if name.starts_with("rename") or is_within_a_typo(name, "renamed-from") { return :renamed_from }
    if is_within_a_typo(name, "frequent") { return :frequent }
    if name.starts_with("not-rename") or is_within_a_typo(name, "not-renamed") {
      return :not_renamed
    }

    // A space or a sign such as _ may stand for the hyphen, but @not_null is no mark.
    after = if rest == "not" { next else "" } else { rest[name.size..] }
    if name == "not" and after.lower_ascii().contains("rename") { return :not_renamed }
  }

  match lower.trim_chars(punctuation) {
    "renamed-from" => :renamed_from
    "not-renamed" => :not_renamed
    else => none
  }
}

// A typo adds, drops or changes a letter, or swaps two.
fn is_within_a_typo(typed: [u8], right: [u8]) -> Bool {
  if typed.is_empty() or right.is_empty() { return typed.size + right.size <= 1 }
  if typed[0] == right[0] { return is_within_a_typo(typed[1..], right[1..]) }
  typed[1..] == right
    or typed == right[1..]
    or typed[1..] == right[1..]
    or (typed.size >= 2 and concat([typed[1..2], typed[..1], typed[2..]]) == right)
}

// A leading dot begins a full name, and "" stands for having had no package.
fn name_in(word: Str) -> Text {
  name = word.trim_chars(punctuation).trim_chars("\"")
  if word.starts_with(".") { ".{name}" } else { name }
}

// Returns the marks of the declaration that has the tokens from `start` up to `end`.
pub fn Reader.marks_of(
  edit self,
  start: Size,
  end: Size,
  allowed: [Tag],
  is_value: Bool = false,
) -> Marks {
  var marks = Marks {}
  while @waiting.first() is some(first) and first.tokens_before <= end {
    placed = @waiting.pop_front() else panic("it has a first")
    match placed.mark {
      _ if placed.tokens_before <= start => @problems.push(misplaced(placed))
      _ if commented_out.has_declaration(placed.lead, @type_names, is_in_enum: is_value) =>
        @problems.push(after_declaration(placed))
      _ if not allowed.has(tag_of(placed.mark)) => @problems.push(misplaced(placed))
      :frequent => marks.is_frequent = true
      :renamed_from(name) => marks.former_names.push_unique(name)
      :not_renamed => marks.is_not_renamed = true
    }
  }

  marks
}

// Returns what was wrong with the marks, including those that no declaration asked for.
pub fn Reader.finish(self) -> List<Problem> { @problems + @waiting.map(misplaced) }

fn misplaced(placed: Placed) -> Problem {
  Problem { line: placed.line, message: tag_of(placed.mark).placement }
}

fn after_declaration(placed: Placed) -> Problem {
  Problem {
    line: placed.line + placed.lead.count("\n"),
    message: "this mark follows a commented-out declaration. If it's meant for the live one, put "
      + "it first. If not, remove it, or give the comment a line of its own",
  }
}
