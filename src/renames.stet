// Works out which full names stand for the same message or enum, by the marks in the edited files
// and in every release. What's nested in a renamed message moves with it.
import graph { UnionFind }
import ./definitions { Tree, refusal }
import ./packages { FormerPackages }
import ./syntax { File, last_part, parent_of, qualified }
import ./types { Kind }

// A message or an enum, with its former names as they're written in its marks.
data Declared { name: Text, line: Int, former_names: List<Text> }

// `ids` gives each name's position in `names`, which is its number in `classes`. `trees` has
// the positions of the trees that declare each. The first `shipped_count` names have shipped.
type Names {
  packages: FormerPackages,
  names: List<Text> = [],
  shipped_count: Size = 0,
  trees: List<Set<Int>> = [],
  ids: Map<Text, Size> = Map(),
  classes: UnionFind = UnionFind(),
}

// Pairs of a name and one that it may have had. The `marked` ones come from marks in the name's own
// file, and the `implied` ones from a rename of its whole package.
data Links { marked: Set<(Text, Text)> = Set(), implied: Set<(Text, Text)> = Set() }

// Maps each full name that's declared anywhere to one that it shares with its other names.
pub fn identities(edited: Tree, releases: [Tree]) -> Map<Text, Text> {
  var names = Names(edited, releases), shipped = Set<Text>()
  for id in 0..names.shipped_count { shipped.add(names.place_of(names.names[id])) }
  check_marks(edited, releases, edit names, shipped)

  var found = Map<Text, Text>()
  for name in copy names.names { found[name] = names.identity_of(name) }
  check_distinct(edited, found)
  check_not_merged(edited, releases, found)
  found
}

fn Names.new(edited: Tree, releases: [Tree]) -> Names {
  var names = Names { packages: FormerPackages(edited, releases) }, links = Links {}
  for index, release in releases { names.add(release, index, edit links) }
  names.shipped_count = names.names.size
  names.add(edited, releases.size, edit links)
  while names.join(links.marked) or names.join_unless_side_by_side(links.implied) {}
  names
}

fn declared_in(file: File) -> List<Declared> {
  Kind.all.flat_map(kind => file.declared(kind)
    .map(each => Declared { name: each.name, line: each.line, former_names: each.former_names }))
}

// Adds a tree's names, and links each to the full names that it may have had.
fn Names.add(edit self, tree: Tree, position: Int, edit links: Links) {
  for definition in tree.definitions {
    file = definition.file
    inherited = @packages.of(file.package)
    for declared in declared_in(file) {
      if not @ids.has(declared.name) {
        @ids[declared.name] = @names.size
        @names.push(declared.name)
        @trees.push(Set())
      }

      @trees[@ids[declared.name]].add(position)
      for written in [last_part(declared.name)] + declared.former_names.map(name => name[..]) {
        for former in full_names(file.package, file.former_packages, declared.name, written) {
          if former != declared.name { links.marked.add((declared.name, former)) }
        }

        for former in full_names(file.package, inherited, declared.name, written) {
          if former != declared.name { links.implied.add((declared.name, former)) }
        }
      }
    }
  }
}

// A former name with a dot is a full name. One without is in the same scope as `name`, which may be
// a package that was renamed too.
fn full_names(package: Str, former_packages: [Text], name: Str, former: Str) -> List<Text> {
  if former.has('.') { return ["{former.trim_prefix(".")}"] }
  scope = parent_of(name)
  var found: List<Text> = [qualified(scope, former)]
  if scope == package {
    found.append(former_packages.map(each => qualified(each, former)))
  }

  found
}

fn Names.identity_of(edit self, name: Str) -> Text {
  id = @ids.get(name) else return name
  @names[@classes.find(id)]
}

fn Names.are_one(edit self, a: Str, b: Str) -> Bool { @identity_of(a) == @identity_of(b) }

// Two names have one place if they end alike, and their parents are the same message or package.
fn Names.place_of(edit self, name: Str) -> Text {
  qualified(@identity_of(parent_of(name)), last_part(name))
}

// Joins the names that have one place or are linked, and says whether that joined any. If it did,
// more of what's nested in them may now have one place.
fn Names.join(edit self, links: Set<(Text, Text)>) -> Bool {
  var first_at = Map<Text, Size>(), has_joined = false
  for id in 0..@names.size {
    first = first_at.get_or_insert(@place_of(@names[id]), id)
    if @classes.union(first, id) { has_joined = true }
  }

  for (name, former) in links {
    id = first_at.get(@place_of(former)) else continue
    if @classes.union(id, @ids[name]) { has_joined = true }
  }

  has_joined
}

// Joins linked names, and says whether that joined any. Two types that one tree declares stay
// apart, since a package may have been merged into another that has some of the same names.
fn Names.join_unless_side_by_side(edit self, links: Set<(Text, Text)>) -> Bool {
  var trees = Map<Size, Set<Int>>(), has_joined = false
  for id in 0..@names.size {
    trees.get_or_insert(@classes.find(id), Set()).add_all(@trees[id])
  }

  // One join can rule out another, so their order mustn't come from that of the releases.
  for (name, former) in links.keys().sorted() {
    theirs = @classes.find(@ids.get(former) else continue)
    ours = @classes.find(@ids[name])
    if trees[ours].has_any(trees[theirs]) { continue }
    both = trees[ours].union(trees[theirs])
    _ = @classes.union(ours, theirs)
    trees[@classes.find(ours)] = both
    has_joined = true
  }

  has_joined
}

// A misspelled former name would leave a message without its history. `shipped` has places.
fn check_marks(edited: Tree, releases: [Tree], edit names: Names, shipped: Set<Text>) {
  packages =
    Set.of(releases.flat_map(release => release.definitions.map(each => each.file.package)))
  for definition in edited.definitions {
    if definition.is_in_base { continue }
    file = definition.file
    if file.former_packages.first_where(former => not packages.has(former)) is some(former) {
      fail never_shipped(definition.path, file.package_line, file.package, former)
    }

    former_packages = file.former_packages + names.packages.of(file.package)
    for declared in declared_in(file) {
      for former in declared.former_names {
        places = full_names(file.package, former_packages, declared.name, former)
          .map(name => names.place_of(name))
        if not places.any(place => shipped.has(place)) {
          fail never_shipped(definition.path, declared.line, declared.name, former)
        }
      }
    }
  }
}

fn never_shipped(path: Str, line: Int, name: Str, former: Str) -> definitions.Refusal {
  refusal(path, line, "{name} can't be renamed from {former}, which hasn't shipped")
}

// Two messages with one history would give the same new number to different fields.
fn check_distinct(edited: Tree, found: Map<Text, Text>) {
  var seen = Map<Text, Text>()
  for definition in edited.definitions {
    for declared in declared_in(definition.file) {
      if seen.get(found[declared.name]) is some(other) {
        fail refusal(
          definition.path,
          declared.line,
          "{declared.name} and {other} are two names of one type, so only one can be defined",
        )
      }

      seen[found[declared.name]] = declared.name
    }
  }
}

// Two types that one release declares are different, and as one they'd take each other's fields.
// It's too late to refuse if the releases' own marks have joined them.
fn check_not_merged(edited: Tree, releases: [Tree], found: Map<Text, Text>) {
  merged = releases.flat_map(release => merged_in(release, found))
  if merged.is_empty() { return }
  var unmarked = Names(with_first_marks(edited, 0), releases)
  (a, b) = merged.sorted().first_where(((a, b)) => not unmarked.are_one(a, b)) else return

  // A mark can join types that it doesn't name, such as nested ones, so it's found by bisection.
  marks = marks_in(edited)
  var apart = 0, joined = marks.size
  while joined - apart > 1 {
    count = (apart + joined) / 2
    var names = Names(with_first_marks(edited, count), releases)
    if names.are_one(a, b) { joined = count } else { apart = count }
  }

  mark = marks[apart]
  fail refusal(
    mark.path,
    mark.line,
    "{mark.name} can't be renamed from {mark.former}, since that would make one type of {a} and "
      + "{b}, which have shipped side by side",
  )
}

// Pairs each of the release's names with its first name for the same type, if that's another.
fn merged_in(release: Tree, found: Map<Text, Text>) -> List<(Text, Text)> {
  var first_names = Map<Text, Text>(), pairs = List<(Text, Text)>()
  for name, _ in release.kinds {
    first = first_names.get_or_insert(found[name], name)
    if first != name { pairs.push((first, name)) }
  }

  pairs
}

// A @renamed-from mark on a package, a message or an enum.
data Mark { path: Text, line: Int, name: Text, former: Text }

fn marks_in(tree: Tree) -> List<Mark> {
  var marks = List<Mark>()
  for definition in tree.definitions {
    file = definition.file
    package = Declared {
      name: file.package,
      line: file.package_line,
      former_names: file.former_packages,
    }

    for each in [package] + declared_in(file) {
      for former in each.former_names {
        marks.push(Mark { path: definition.path, line: each.line, name: each.name, former })
      }
    }
  }

  marks
}

// Counts the marks in the order of `marks_in`.
fn with_first_marks(edited: Tree, count: Int) -> Tree {
  var tree = copy edited, left = count
  for edit definition in tree.definitions {
    keep_first(edit definition.file.former_packages, edit left)
    for edit each in definition.file.messages { keep_first(edit each.former_names, edit left) }
    for edit each in definition.file.enums { keep_first(edit each.former_names, edit left) }
  }

  tree
}

fn keep_first(edit former_names: List<Text>, edit left: Int) {
  former_names.truncate(left)
  left -= former_names.size
}
