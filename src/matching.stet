// Decides which shipped number, if any, each field of an edited message keeps.
import ./history { History, Signature }
import ./numbers { Range, is_covered, range_with }
import ./syntax { Field, Message }
import ./tokens { Problem }
import ./types { is_readable }

// Every case but `kept` says why the field needs a number that has never shipped.
pub type Match =
  | kept(Int)
  | reserved(Int)  // Only a reservation in the edited file stands in the way.
  | retyped(Int)
  | shared(Int, other: Text)  // The number has shipped under another name too.
  | retired(Int)              // A release has reserved the number.
  | new

// Of several reasons, the one with the lowest rank is the one to tell.
table rank(found: Match) -> Int {
  :kept(_)      => 0
  :reserved(_)  => 1
  :retyped(_)   => 2
  :shared(_, _) => 3
  :retired(_)   => 4
  :new          => 5
}

type Matcher {
  holders: read Map<Int, List<Signature>>,
  numbers_by_name: Map<Text, List<Int>>,
  retired: List<Range>,
  reserved: List<Range>,
}

// Returns a match for each of the message's fields, whose signatures are given.
pub fn find(message: Message, signatures: [Signature], history: History) -> List<Match> {
  require signatures.size == message.fields.size

  matcher = Matcher {
    holders: history.holders,
    numbers_by_name: numbers_by_name(history),
    retired: history.reserved.keys(),
    reserved: message.reserved + message.extensions,
  }

  List.filled_by(signatures.size, index => matcher.choose(message.fields[index], signatures[index]))
}

fn numbers_by_name(history: History) -> Map<Text, List<Int>> {
  var numbers = Map<Text, List<Int>>()
  for number, holders in history.holders {
    for holder in holders { numbers.get_or_insert(holder.name, []).push_unique(number) }
  }

  numbers
}

fn Matcher.choose(self, field: Field, signature: Signature) -> Match {
  numbers = (@numbers_by_name.get(field.name) else []).sorted()
  keepable = numbers.filter(number => @judge(signature, number) is :kept(_))
  if field.number is some(written) and keepable.has(written) { return :kept(written) }
  if keepable.size > 1 {
    message = "{field.name} has shipped as each of {keepable}. Write the number that it should keep"
    fail Problem { line: field.line, message }
  }

  numbers.map(number => @judge(signature, number)).min_by(rank) else :new
}

// A field may keep a number only if it's the same field as all that have ever had it.
fn Matcher.judge(self, signature: Signature, number: Int) -> Match {
  holders = @holders.get(number) else return :new
  if range_with(@retired, number) is not none { return :retired(number) }
  if not holders.all(holder => is_readable(signature.field_type, holder.field_type)) {
    return :retyped(number)
  }

  if holders.first_where(holder => holder.name != signature.name) is some(other) {
    return :shared(number, other.name)
  }

  if range_with(@reserved, number) is none { :kept(number) } else { :reserved(number) }
}
