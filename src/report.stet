// Tells the user what changed in a message, and why.
import ./rewrite { Numbering }
import ./syntax { Message }

pub fn describe(path: Str, message: Message, numbering: Numbering) -> List<Text> {
  var lines = List<Text>()
  for index, field in message.fields {
    number = numbering.numbers[index]
    if field.number == number { continue }
    lines.push("{path}:{field.line}: {message.name}.{field.name} = {number}: new field")
  }

  lines
}
