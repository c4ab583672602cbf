// Works out which of the names that have shipped with one number are aliases of each other.
import graph
import ./history { History, Signature }

// Has an entry for each number that a release gives to several values of the enum.
pub type Aliases { by_number: Map<Int, Relations> }

// A family has the names that aliases and renames connect. The links are the renames that left
// their old names behind, so they lead along one value's names and never to an alias.
type Relations { families: List<Set<Text>>, to_former: Links, to_later: Links }

type Links { targets: Map<Text, List<Text>> = Map() }

fn Links.add(edit self, from: Str, to: Str) { @targets.get_or_insert(from, []).push(to) }

// The result includes `names`.
fn Links.reached_from(self, names: [Text]) -> Set<Text> {
  graph.reachable(names, name => @targets.get(name) else [])
}

// `edited` are the enum's present values, whose marks may connect names that have shipped.
pub fn Aliases.new(history: History, edited: [Signature]) -> Aliases {
  marked = edited.filter(value => not value.former_names.is_empty())
  var by_number = Map<Int, Relations>()
  for number, groups in history.aliases {
    holders = history.holders[number]
    names = Set.of(holders.map(holder => holder.name))
    by_number[number] = Relations(groups, renames_from(names, holders), renames_from(names, marked))
  }

  Aliases { by_number }
}

data Rename { former: Text, later: Text }

fn renames_from(names: Set<Text>, values: [Signature]) -> List<Rename> {
  var renames = List<Rename>()
  for value in values {
    for former in value.former_names {
      if names.has(former) { renames.push(Rename { former, later: value.name }) }
    }
  }

  renames
}

// Each group has the names that one release declares with the number.
fn Relations.new(groups: [List<Text>], shipped: [Rename], edited: [Rename]) -> Relations {
  var relations = Relations {
    families: families_of(groups, shipped + edited),
    to_former: Links {},
    to_later: Links {},
  }

  var all_renames = Links {}
  for rename in shipped { all_renames.add(rename.former, rename.later) }
  for rename in shipped {
    // An old name that has shipped beside a later one went on as its alias.
    later_names = all_renames.reached_from([rename.later])
    is_alias = groups.any(
      group => group.has(rename.former)
        and group.any(name => name != rename.former and later_names.has(name))
    )
    if is_alias { continue }
    relations.to_former.add(rename.later, rename.former)
    relations.to_later.add(rename.former, rename.later)
  }

  relations
}

fn families_of(groups: [List<Text>], renames: [Rename]) -> List<Set<Text>> {
  pairs = renames.map(rename => (rename.former, rename.later))
    + groups.flat_map(group => group.map(name => (group[0], name)))
  var links = Links {}, families = List<Set<Text>>()
  for (a, b) in pairs {
    links.add(a, b)
    links.add(b, a)
  }

  for group in groups {
    if families.any(family => family.has(group[0])) { continue }
    families.push(links.reached_from(group))
  }

  families
}

// Returns the number's holders, but for the aliases of the value that shipped under `names`.
pub fn Aliases.leave_out(
  self,
  names: [Text],
  number: Int,
  holders: [Signature],
) -> List<Signature> {
  relations = @by_number.get(number) else return holders
  own = relations.to_former.reached_from(names).union(relations.to_later.reached_from(names))
  var left = copy holders
  for family in relations.families {
    if names.any(name => family.has(name)) {
      left.retain(holder => own.has(holder.name) or not family.has(holder.name))
    }
  }

  left
}
