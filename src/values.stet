// Decides what one enum's numbers should be.
import ./allocation { Request }
import ./history { History, Signature }
import ./matching { Match }
import ./plan { Plan }
import ./reservations
import ./rewrite { Numbering }
import ./syntax { Enum }
import ./tokens { Problem }

// `signatures` are those of the enum's values.
pub fn decide(enum: Enum, signatures: [Signature], history: History) -> Plan {
  require signatures.size == enum.fields.size

  judged = matching.find_values(enum, signatures, history)
  matches = judged.map(each => each.choice.found)
  var seen = History { reserved: history.reserved }
  for index, found in matches {
    if found is :kept(_) { continue }
    seen.holders = judged[index].seen
    reservations.check_not_barred(enum, seen, enum.fields[index], signatures[index])
  }

  if not enum.allows_aliases { check_no_aliases(enum, matches) }
  requests = List.filled_by(matches.size, index => Request {
    kept: if matches[index] is :kept(number) { number } else { none },
    written: enum.fields[index].number,
  })

  blocked = enum.reserved + history.reserved.keys()
  shipped = Set.of(history.holders.keys())
  numbers = allocation.allocate_values(requests, shipped, blocked, enum.allows_aliases) catch e {
    value = enum.fields[e.index]
    fail Problem { line: value.line, message: "there's no number left for {value.name}" }
  }

  in_use = Set.of(numbers)
  reservations.check_zero(enum, history, in_use)
  missing = reservations.missing(enum, history, in_use)
  Plan { numbering: Numbering { numbers, reservations: missing }, matches }
}

// There's a match for each value.
fn check_no_aliases(enum: Enum, matches: [Match]) {
  var keepers = Map<Int, Size>()
  for index, found in matches {
    :kept(number) = found else continue
    if keepers.get(number) is some(earlier) {
      value = enum.fields[index]
      fail Problem {
        line: value.line,
        message: "{value.name} and {enum.fields[earlier].name} are aliases, so both would keep "
          + "{number}. Add `option allow_alias = true;` to {enum.name}, or delete one of them",
      }
    }

    keepers[number] = index
  }
}
