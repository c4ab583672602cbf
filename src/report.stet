// Tells the user what changed in a message or an enum, and why.
import ./history { History }
import ./matching { Match }
import ./numbers { max_short_number }
import ./plan { Plan }
import ./syntax { Field, Message }
import ./types { Kind }

pub fn describe(path: Str, message: Message, history: History, plan: Plan) -> List<Text> {
  var lines = List<Text>()
  for index, field in message.fields {
    number = plan.numbering.numbers[index]
    found = plan.matches[index]

    // A field that could still have its number back is mentioned until a release makes that final.
    if field.number == number and found is not :reserved(_) { continue }
    is_crowded_out = field.marks.is_frequent and number > max_short_number and found is not :kept(_)
    suffix = if is_crowded_out { " (no short number is left)" } else { "" }
    why = reason(field, message.kind, found, history)
    lines.push("{path}:{field.line}: {message.name}.{field.name} = {number}: {why}{suffix}")
  }

  for reservation in plan.numbering.reservations {
    place = "{path}:{message.line}"
    range = reservation.range.text(message.kind.max)
    lines.push("{place}: {message.name} reserves {range}: {reservation.note}")
  }

  lines
}

pub fn lookalike(path: Str, message: Message, other: Str) -> Text {
  "{path}:{message.line}: warning: {message.name} is new, but looks like {other}. "
    + "If it was renamed, mark it @renamed-from .{other}"
}

fn reason(field: Field, kind: Kind, found: Match, history: History) -> Text {
  match found {
    :kept(_) => "restored its shipped number"
    :reserved(number) => "its shipped number {number} is reserved here"
    :retyped(number) => "a car that knows it as {number} would misread its new type"
    :shared(number, other) => "{number} has shipped as {other}"
    :retired(number) => "a release has reserved {number}"
    :new => {
      written = field.number else return "new {kind.member}"
      holder = history.holders.get(written)?.last() else return "new {kind.member}"
      "new {kind.member}, and {written} has shipped as {holder.name}"
    }
  }
}
