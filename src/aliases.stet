// Works out which of the names that have shipped with one number are aliases of each other.
import graph
import ./history { History, Signature }

// Has an entry for each number that a release gives to several values of the enum.
pub type Aliases { by_number: Map<Int, Relations> }

// A family has the names that aliases and renames connect. The links are the renames that left
// their old names behind, so they lead along one value's names and never to an alias.
type Relations {
  families: List<Set<Text>>,
  to_former: Links = Links {},
  to_later: Links = Links {},
}

pub spec fn Aliases.has(self, number: Int) -> Bool { @by_number.has(number) }

pub const no_aliases = Aliases { by_number: Map() }

type Links { targets: Map<Text, List<Text>> = Map() }

fn Links.add(edit self, from: Str, to: Str) { @targets.get_or_insert(from, []).push(to) }

// The result includes `names`.
fn Links.reached_from(self, names: [Text]) -> Set<Text> {
  graph.reachable(names, name => @targets.get(name) else [])
}

// What shows that a renamed value's old name now stands for another value.
type Evidence {
  // The names of the edited values, and those in their marks.
  present: Set<Text>,
  // How many numbers each name has shipped with.
  number_counts: Map<Text, Int>,
}

fn Evidence.new(history: History, edited: [Signature]) -> Evidence {
  var number_counts = Map<Text, Int>()
  for _, holders in history.holders {
    for name in names_of(holders) { number_counts.increment(name) }
  }

  present = Set.of(edited.flat_map(value => [value.name] + value.former_names))
  Evidence { present, number_counts }
}

fn names_of(values: [Signature]) -> Set<Text> { Set.of(values.map(value => value.name)) }

// `edited` are the enum's present values, whose marks may connect names that have shipped.
pub fn Aliases.new(history: History, edited: [Signature]) -> Aliases {
  claim every number: Int {
    if result.has(number) { history.aliases.has(number) }
  }

  marked = edited.filter(value => not value.former_names.is_empty())
  evidence = Evidence(history, edited)
  var by_number = Map<Int, Relations>()
  for number, groups in history.aliases {
    holders = history.holders[number]
    names = names_of(holders)
    shipped = renames_from(names, holders)
    var relations = Relations {
      families: families_of(groups, shipped + renames_from(names, marked)),
    }

    for rename in final_renames(groups, shipped, evidence) {
      relations.to_former.add(rename.later, rename.former)
      relations.to_later.add(rename.former, rename.later)
    }

    by_number[number] = relations
  }

  Aliases { by_number }
}

data Rename { former: Text, later: Text }

fn renames_from(names: Set<Text>, values: [Signature]) -> List<Rename> {
  var renames = List<Rename>()
  for value in values {
    for former in value.former_names {
      if names.has(former) { renames.push(Rename { former, later: value.name }) }
    }
  }

  renames
}

// Returns the renames that left their old names behind. Each group has the names that one release
// declares with the number.
fn final_renames(groups: [List<Text>], renames: [Rename], evidence: Evidence) -> List<Rename> {
  var links = Links {}
  for rename in renames { links.add(rename.former, rename.later) }
  renames.filter(rename => {
    beside = groups.filter(group => group.has(rename.former))
    later_names = links.reached_from([rename.later]).keys().filter(name => name != rename.former)
    if beside.is_empty() { return true }
    if beside.any(group => later_names.any(name => group.has(name))) { return false }

    // The releases don't show whether the old name was an alias before the rename, or came back as
    // one afterward.
    later_names.any(name => evidence.present.has(name)) or evidence.number_counts[rename.former] > 1
  })
}

fn families_of(groups: [List<Text>], renames: [Rename]) -> List<Set<Text>> {
  pairs = renames.map(rename => (rename.former, rename.later))
    + groups.flat_map(group => group.map(name => (group[0], name)))
  var links = Links {}, families = List<Set<Text>>()
  for (a, b) in pairs {
    links.add(a, b)
    links.add(b, a)
  }

  for group in groups {
    if families.any(family => family.has(group[0])) { continue }
    families.push(links.reached_from(group))
  }

  families
}

// Returns the number's holders, but for the aliases of the value that shipped under `names`.
pub fn Aliases.leave_out(
  self,
  names: [Text],
  number: Int,
  holders: [Signature],
) -> List<Signature> {
  claim every holder in result { holders.has(holder) }
  claim @has(number) or result == holders

  relations = @by_number.get(number) else return holders
  own = relations.to_former.reached_from(names).union(relations.to_later.reached_from(names))
  families = relations.families.filter_map(family => if names.any(name => family.has(name)) {
    family.difference(own)
  } else {
    none
  })

  holders.filter(holder => not families.any(aliases => aliases.has(holder.name)))
}
