// Decides what one message's numbers should be.
import ./allocation { Request }
import ./rewrite { Numbering }
import ./syntax { Message }
import ./tokens { Problem }

pub fn decide(message: Message) -> Numbering {
  requests = message.fields.map(field => Request {
    written: field.number,
    is_frequent: field.marks.is_frequent,
  })

  numbers = allocation.allocate(requests, Set(), message.reserved + message.extensions) catch e {
    field = message.fields[e.index]
    fail Problem { line: field.line, message: "there's no number left for {field.name}" }
  }

  Numbering { numbers }
}
