// A history lists its fields by number. These indexes find the numbers by a name.
import ./history { History, Signature }
import ./terms { has_shipped_as, has_shipped_mark }

pub spec fn indexes_names(
  numbers: Map<Text, List<Int>>,
  shipped: Map<Int, List<Signature>>,
) -> Bool {
  every name: Text, number: Int {
    (numbers.has(name) and numbers[name].has(number)) == has_shipped_as(shipped, name, number)
  }
}

// Returns the numbers that have shipped with each name.
pub fn numbers_by_name(shipped: Map<Int, List<Signature>>) -> Map<Text, List<Int>> {
  claim indexes_names(result, shipped)

  var numbers = Map<Text, List<Int>>()
  for number, holders in shipped {
    invariant every name: Text, other: Int {
      (numbers.has(name) and numbers[name].has(other))
        == (not _rest.has(other) and has_shipped_as(shipped, name, other))
    }

    spec earlier = numbers
    for at, holder in holders {
      invariant every name: Text, other: Int {
        (numbers.has(name) and numbers[name].has(other))
          == ((earlier.has(name) and earlier[name].has(other))
            or (other == number and any done in holders[..at] { done.name == name }))
      }

      numbers.get_or_insert(holder.name, []).push_unique(number)
    }
  }

  numbers
}

// Returns the numbers that have shipped with a mark, by the name in that mark.
pub fn numbers_by_mark(history: History) -> Map<Text, List<Int>> {
  claim every name: Text {
    if result.has(name) { has_shipped_mark(history.holders, name) }
  }

  var numbers = Map<Text, List<Int>>()
  for number, holders in history.holders {
    for holder in holders {
      for former in holder.former_names { numbers.get_or_insert(former, []).push_unique(number) }
    }
  }

  numbers
}
