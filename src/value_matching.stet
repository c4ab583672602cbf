// Matches an enum's values. Each is judged as a field is, against a history without its aliases.
part of matching

// `names` are those that the releases know the value by. `seen` has the holders of the numbers that
// the value may have, or is written with, but for its aliases.
pub data Judged { choice: Choice, names: List<Text>, seen: Map<Int, List<Signature>> }

// Returns a match for each of the enum's values, whose signatures are given. Aliases may keep one
// number.
pub fn find_values(enum: Enum, signatures: [Signature], history: History) -> List<Judged> {
  require signatures.size == enum.fields.size

  matcher = Matcher(enum, history)
  aliases = Aliases(history, signatures)

  // A renamed value takes its numbers from its old names, but not from its aliases.
  var renamed = Set<(Int, Text)>()
  for index, signature in signatures {
    if signature.former_names.is_empty() { continue }
    renamed.extend(matcher.judge_value(aliases, enum.fields[index], signature, Set()).owned_names())
  }

  var all_judged = List<Judged>(), owners = Map<(Int, Text), Text>()
  for index, signature in signatures {
    value = enum.fields[index]
    judged = matcher.judge_value(aliases, value, signature, renamed)
    for number in judged.choice.owned {
      if judged.names.filter_map(name => owners.get((number, name))).first() is some(rival) {
        fail rivalry(:enum, value, rival, number)
      }
    }

    for key in judged.owned_names() { owners[key] = value.name }
    all_judged.push(judged)
  }

  all_judged
}

// Pairs each number that has shipped as the value with the names that it had there.
fn Judged.owned_names(self) -> List<(Int, Text)> {
  @choice.owned.flat_map(number => @seen[number].map(holder => (number, holder.name)))
}

fn Matcher.judge_value(
  self,
  aliases: Aliases,
  value: Field,
  signature: Signature,
  renamed: Set<(Int, Text)>,
) -> Judged {
  proved require @is_indexed()

  pending = @pending_renames(value, signature)
  names: List<Text> = if pending.is_empty() { [signature.name] } else { pending }
  var numbers = ([signature.name] + signature.former_names).flat_map(name => @numbers_of(name))
  if value.number is some(written) and @holders.has(written) { numbers.push(written) }

  var seen = Map<Int, List<Signature>>()
  for number in numbers {
    seen[number] = aliases.leave_out(names, number, @holders[number])
  }

  matcher = Matcher { ..self, holders: seen, numbers_by_name: numbers_by_name(seen) }
  taken = Set.of(numbers.filter(number => renamed.has((number, signature.name))))
  choice = matcher.choose(value, signature, taken)
  Judged { choice, names, seen }
}
