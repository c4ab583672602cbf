// Tries marks between types that have or haven't shipped together. The model knows which names are
// one type by giving them one label, and shares no code with the program.
import server/scenarios
import ./commands { expect_refused, proto3 }
import ./definitions { Source }
import ./runs { refusal_of, source_file, source_files, updated }
import ./update { run }

type Package = p | q
type Name = a | b | c
data FullName { package: Package, name: Name }

// A mark is on the type itself, or on the package line of the file that it has to itself.
type Mark = on_type(FullName) | on_package
data Declared { full: FullName, mark: Mark? }

type Version = List<Declared> where it.size <= 4
type Versions = List<Version> where it.size <= 4

fn FullName.text(self) -> Text { "{@package.name}.{@name.name}" }

fn Declared.former(self) -> FullName? {
  match try @mark {
    :on_type(former) => former
    :on_package => FullName { ..@full, package: if @full.package == :p { :q } else { :p } }
  }
}

// Both packages are always there, so a package's mark moves only its own file.
fn sources_of(version: [Declared], keyword: Str) -> List<Source> {
  version.map(each => {
    var on_package = "", on_type: Text = if keyword == "message" { "@not-renamed" } else { "" }
    if each.former() is some(former) {
      if each.mark == :on_package {
        on_package = "@renamed-from {former.package.name}"
      } else {
        on_type = "@renamed-from .{former.text()}"
      }
    }

    source_file(
      "package {each.full.package.name}; // {on_package}\n"
        + "{keyword} {each.full.name.name} \{ // {on_type}\n}"
    )
  }) + [source_file("package p;"), source_file("package q;")]
}

// Leaves out a second declaration of a name, and a mark whose old name isn't in `earlier`.
fn valid(version: [Declared], earlier: [List<Declared>]) -> List<Declared> {
  var kept = List<Declared>()
  for each in version {
    if kept.any(other => other.full == each.full) { continue }
    has_shipped = earlier.any(release => release.any(other => other.full == each.former()))
    kept.push(if has_shipped { each } else { Declared { ..each, mark: none } })
  }

  kept
}

fn labels_after(versions: [List<Declared>]) -> Map<FullName, Int> {
  var labels = Map<FullName, Int>()
  for version in versions {
    for each in version {
      if not labels.has(each.full) { labels[each.full] = labels.size }
      former = each.former() else continue
      (from, to) = (labels[each.full], labels[former])
      for name in labels.keys() {
        if labels[name] == from { labels[name] = to }
      }
    }
  }

  labels
}

fn pairs_in(version: [Declared]) -> List<(FullName, FullName)> {
  version.flat_map(a => version.filter(b => b.full != a.full).map(b => (a.full, b.full)))
}

test "marks are refused just when they newly join two types that have shipped together" (
  drawn: Versions,
  last: Version,
  are_enums: Bool,
) {
  keyword = if are_enums { "enum" } else { "message" }
  var past = List<List<Declared>>()
  for version in drawn { past.push(valid(version, past)) }
  edited = valid(last, past)
  (before, after) = (labels_after(past), labels_after(past + [edited]))
  is_defined_twice = pairs_in(edited).any(((a, b)) => after[a] == after[b])
  joined = past
    .flat_map(version => pairs_in(version))
    .filter(((a, b)) => after[a] == after[b] and before[a] != before[b])

  releases = past.map(version => definitions.parse_all(sources_of(version, keyword)))
  _ = update.run(sources_of(edited, keyword), releases) catch e {
    expect is_defined_twice
      or joined.any(((a, b)) => "{e}".contains("one type of {a.text()} and {b.text()},"))
    return
  }

  expect not is_defined_twice and joined.is_empty()
}

// Where an enum of package p is, once p has been merged into q.
type Place = marked_file | other_file

test "when packages merge, no field keeps its number with an enum that shipped beside its own" (
  enums: [(Bool, Place); 3],
) {
  var p = "package p;", q = "package q;", fields = ""
  var marked = "package q; /* @renamed-from p */", other = "package q;"
  for at, (is_in_both, place) in enums {
    declaration = " enum E{at} \{}"
    p.add(declaration)
    if is_in_both { q.add(declaration) }
    if place == :marked_file { marked.add(declaration) } else { other.add(declaration) }
    fields.add(" #.E{at} f{at} = {at + 1};")
  }

  user = "message User \{{fields} }"
  release = definitions.parse_all([p, q, user.replace("#", "p")].map(text => source_file(text)))
  edited = [user.replace("#", "q"), marked, other].map(text => source_file(text))
  is_refused = enums.any(((is_in_both, place)) => is_in_both and place == :marked_file)
  outcomes = update.run(edited, [release]) catch _ {
    expect is_refused
    return
  }

  for at, (is_in_both, _) in enums {
    expect outcomes[0].bytes.contains("f{at} = {at + 1};") == not is_in_both
  }

  expect not is_refused
}

test "a rename to a deleted type's name is refused" with scenarios {
  expect_refused(
    [
      proto3(
        `enum Gear {|  PARK = 0;|  REVERSE = 1;|}|enum Mode {|  ECO = 0;|  SPORT = 1;|}|`
          + `message Status {|  Gear gear = 1;|  Mode mode = 2;|}`
      ),
    ],
    proto3(
      `enum Gear {  // @renamed-from Mode|  ECO = 0;|  SPORT = 1;|}|`
        + `message Status {|  Gear gear = 1;|  Gear mode = 2;|}`
    ),
    2,
    "Gear can't be renamed from Mode, since that would make one type of Gear and Mode, "
      + "which have shipped side by side",
  )
}

test "messages that shipped side by side stay apart when their packages merge" {
  stays = `package q; message A { bool b = 1; }`
  releases = [
    definitions.parse_all(source_files([`package p; message A { bool a = 1; }`])),
    definitions.parse_all(source_files([
      `package p; message B { /* @renamed-from A */ bool a = 1; }`,
      stays,
    ])),
  ]
  edited = source_files([`package q; /* @renamed-from p */ message B { bool a = 1; }`, stays])
  expect run(edited, releases).all(outcome => outcome.report.is_empty())
}

test "the refusal of a merge points to the mark that makes it" {
  shipped: List<Str> = [`package p; message A {} enum B {} enum C {} enum D {} message E {}`]
  lines = [
    `package p; enum C2 { /* @renamed-from C */ }`,
    `message E2 { /* @renamed-from E */ } enum D2 { /* @renamed-from D */ }`,
    `message A2 { /* @renamed-from A @renamed-from B */ }`,
  ]
  expect refusal_of([lines.join("\n")], shipped)
    == "0.proto:3: p.A2 can't be renamed from B, since that would make one type of p.A and p.B, "
      + "which have shipped side by side"
}

test "a mark can't join two types by way of what's nested, even if the edited files lack them" {
  shipped: List<Str> = [
    `package p; message A { enum E {} }`,
    `package q; message A { enum E {} }`,
    `enum X { /* @renamed-from p.A.E */ } enum Y { /* @renamed-from q.A.E */ }`,
  ]
  expect refusal_of([`package q; message A {}`, `package q; /* @renamed-from p */`], shipped)
    .starts_with("1.proto:1: q can't be renamed from p, since that would make one type of X and Y,")
}

test "a merge that has shipped is accepted, with its mark or without, and can be renamed" {
  merged = `enum Gear { /* @renamed-from Mode */ } message A { Gear a = 1; }`
  shipped: List<Str> = [`enum Gear {} enum Mode {} message A { Mode a = 1; }`, merged]
  edited = each(
    merged,
    `enum Gear {} message A { Gear a = 1; }`,
    `enum Mode { /* @renamed-from Gear */ } message A { Mode a = 1; }`,
  )
  expect updated([edited], shipped).1 == []
}
