// Tells the user what changed in a message, and why.
import ./numbers { max_short_number }
import ./rewrite { Numbering }
import ./syntax { Message }

pub fn describe(path: Str, message: Message, numbering: Numbering) -> List<Text> {
  var lines = List<Text>()
  for index, field in message.fields {
    number = numbering.numbers[index]
    if field.number == number { continue }
    is_crowded_out = field.marks.is_frequent and number > max_short_number
    why = if is_crowded_out { "new field, and no short number is left" } else { "new field" }
    lines.push("{path}:{field.line}: {message.name}.{field.name} = {number}: {why}")
  }

  lines
}
