// Marks are what an author tells this program, in a comment at the end of a declaration's line.
// A comment on the line above doesn't count: if its field were deleted, it would mark the next one.
import ./tokens { Comment, Problem }

pub data Marks { is_frequent: Bool = false, former_names: List<Text> = [] }

type Mark = frequent | renamed_from(Text)

// `tokens_before` is how many tokens come before the mark's comment.
type Placed { mark: Mark, line: Int, tokens_before: Size }

// Hands out a file's marks to its declarations, which have to ask in order.
pub type Reader { waiting: Deque<Placed> = Deque(), problems: List<Problem> = [] }

const punctuation = ascii_set("/*!<(),.;:")

pub fn Reader.new(comments: [Comment]) -> Reader {
  var reader = Reader {}
  for comment in comments {
    if comment.text.has('@') { reader.read(comment) }
  }

  reader
}

fn Reader.read(edit self, comment: Comment) {
  text = comment.text.utf8_lossy()
  words = text.words().filter(word => not word.trim_chars(punctuation).is_empty())
  for index, written in words {
    // Later in a comment that has its own line, it's prose or a field that's commented out.
    if index > 0 and not comment.follows_token { return }

    word = written.trim_chars(punctuation)
    mark = if word == "@frequent" {
      Mark.frequent
    } else if word == "@renamed-from" and words.get(index + 1) is some(name) {
      Mark.renamed_from(name_in(name))
    } else {
      // To pass over a misspelled rename would cost the field its number.
      if word.starts_with("@rename") {
        @problems.push(Problem { line: comment.line, message: "expected @renamed-from and a name" })
      }

      continue
    }

    placed = Placed { mark, line: comment.line, tokens_before: comment.tokens_before }
    if comment.follows_token {
      @waiting.push_back(placed)
    } else {
      @problems.push(misplaced(placed))
    }
  }
}

// A leading dot begins a full name, and "" stands for having had no package.
fn name_in(word: Str) -> Text {
  name = word.trim_chars(punctuation).trim_chars("\"")
  if word.starts_with(".") { ".{name}" } else { name }
}

// Returns the marks of the declaration that has the tokens from `start` up to `end`.
pub fn Reader.marks_of(edit self, start: Size, end: Size, is_field: Bool) -> Marks {
  var marks = Marks {}
  while @waiting.first() is some(first) and first.tokens_before <= end {
    placed = @waiting.pop_front() else panic("it has a first")
    match placed.mark {
      _ if placed.tokens_before <= start => @problems.push(misplaced(placed))
      :frequent if not is_field => @problems.push(misplaced(placed))
      :frequent => marks.is_frequent = true
      :renamed_from(name) => marks.former_names.push_unique(name)
    }
  }

  marks
}

// Returns what was wrong with the marks, including those that no declaration asked for.
pub fn Reader.finish(self) -> List<Problem> { @problems + @waiting.map(misplaced) }

fn misplaced(placed: Placed) -> Problem {
  message = match placed.mark {
    :frequent => "@frequent has to be at the end of a field's line"
    :renamed_from(_) => "@renamed-from has to be at the end of the line that has the new name"
  }

  Problem { line: placed.line, message }
}
