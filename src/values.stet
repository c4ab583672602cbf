// Decides what one enum's numbers should be.
import ./allocation { Request }
import ./history { History, Signature }
import ./matching
import ./plan { Plan }
import ./reservations
import ./rewrite { Numbering }
import ./syntax { Enum }
import ./tokens { Problem }

// `signatures` are those of the enum's values.
pub fn decide(enum: Enum, signatures: [Signature], history: History) -> Plan {
  require signatures.size == enum.fields.size

  matches = matching.find(enum, signatures, history)
  for index, found in matches {
    if found is :kept(_) { continue }
    reservations.check_not_barred(enum, history, enum.fields[index], signatures[index])
  }

  requests = List.filled_by(matches.size, index => Request {
    kept: if matches[index] is :kept(number) { number } else { none },
    written: enum.fields[index].number,
  })

  blocked = enum.reserved + history.reserved.keys()
  numbers = allocation.allocate_values(requests, Set.of(history.holders.keys()), blocked) catch e {
    value = enum.fields[e.index]
    fail Problem { line: value.line, message: "there's no number left for {value.name}" }
  }

  in_use = Set.of(numbers)
  reservations.check_zero(enum, history, in_use)
  missing = reservations.missing(enum, history, in_use)
  Plan { numbering: Numbering { numbers, reservations: missing }, matches }
}
