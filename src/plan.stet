// Decides what one message's numbers should be.
import ./allocation { Request }
import ./history { History, Signature }
import ./matching { Match }
import ./reservations
import ./rewrite { Numbering }
import ./syntax { Message }
import ./tokens { Problem }

// `matches` gives the reason for each number.
pub data Plan { numbering: Numbering, matches: List<Match> }

// `signatures` are those of the message's fields.
pub fn decide(message: Message, signatures: [Signature], history: History) -> Plan {
  require signatures.size == message.fields.size

  reservations.check_extensions(message, history)
  matches = matching.find(message, signatures, history)
  requests = List.filled_by(matches.size, index => Request {
    kept: if matches[index] is :kept(number) { number } else { none },
    written: message.fields[index].number,
    is_frequent: message.fields[index].marks.is_frequent,
  })

  // An extension may have shipped with any number in a range that a release set aside for them.
  blocked =
    message.reserved + message.extensions + history.reserved.keys() + history.extensions.keys()
  numbers = allocation.allocate(requests, Set.of(history.holders.keys()), blocked) catch e {
    field = message.fields[e.index]
    fail Problem { line: field.line, message: "there's no number left for {field.name}" }
  }

  missing = reservations.missing(message, history, Set.of(numbers))
  Plan { numbering: Numbering { numbers, reservations: missing }, matches }
}
