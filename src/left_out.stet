// Decides which shipped files a run leaves out. Two refusals ask that, and need different answers.
//
// - unclear_types asks whether a given file imports types that the run can't see. An import gives
//   only a file's name, so `missing_names` goes by names, over all the releases at once. It's asked
//   in every run, since a file that's imported can't be taken as deleted.
// - changed_types reads the fields of the files that are left out, so `versions_in` has to pair
//   each given file with those of one release. It's stricter: a file that one type has moved out of
//   may still be there, with its other fields. It isn't asked in a complete run, where a file
//   that's missing has been deleted, and its fields with it.
import ./catalog { Catalog }
import ./definitions { Tree }

// Returns the names of the shipped files that an import can't be followed to. A file counts as
// given if any of its types is, or if a given one has its name and package.
pub fn missing_names(catalog: Catalog, edited: Tree, releases: [Tree]) -> Set<Text> {
  types = Set.of(edited.kinds.keys().map(name => catalog.identity_of(name)))
  given = Set.of(
    edited.definitions.flat_map(each => each.file_names().map(name => (each.file.package, name)))
  )
  given_names = Set.of(given.map(((_, name)) => name))
  var left_out = Set<Text>()
  for release in releases {
    for each in release.definitions {
      has_given_type = each.file.messages.any(
        message => types.has(catalog.identity_of(message.name))
      ) or each.file.enums.any(declared => types.has(catalog.identity_of(declared.name)))
      if has_given_type { continue }

      // Even if the file is given, an import of a copy with another name may lead nowhere.
      names = each.file_names()
      is_given = names.any(name => given.has((each.file.package, name)))
      left_out.extend(names.filter(name => not (is_given and given_names.has(name))))
    }
  }

  left_out
}

// Returns the positions of the release's files that each given file takes the place of. That's one
// with its name and some of its types, or else its location and package. If there's none, it may
// have been renamed from the files that have its types.
pub fn versions_in(catalog: Catalog, edited: Tree, release: Tree) -> List<List<Int>> {
  shipped_names = Map.of(release.kinds.keys(), name => (catalog.identity_of(name), name))
  var positions = Map<(Text, Text), Int>()
  for at, each in release.definitions {
    for location in each.locations { positions[(location, each.file.package)] = at }
  }

  edited.definitions.map(given => {
    var namesakes = Set<Int>(), others = Set<Int>()
    for declared in given.file.messages + given.file.enums {
      name = shipped_names.get(catalog.identity_of(declared.name)) else continue
      at = release.homes[name]
      if release.definitions[at].file_names().any(each => given.file_names().has(each)) {
        namesakes.add(at)
      } else if release.kinds[name] == declared.kind {
        others.add(at)
      }
    }

    if not namesakes.is_empty() { return namesakes.keys() }
    in_place = given.locations.filter_map(each => positions.get((each, given.file.package)))
    if in_place.is_empty() { others.keys() } else { in_place }
  })
}
