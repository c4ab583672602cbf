// Finds the packages that were renamed as a whole. Such a rename holds for every file of the
// package, and still does once its mark has gone.
import ./definitions { Tree }

pub type FormerPackages { renamed_from: Map<Text, List<Text>> = Map() }

pub fn FormerPackages.new(edited: Tree, releases: [Tree]) -> FormerPackages {
  var packages = FormerPackages {}
  for release in releases { packages.add(release) }
  packages.add(edited)
  packages
}

// If the tree still has the old package, the mark only says that one file has moved.
fn FormerPackages.add(edit self, tree: Tree) {
  present = Set.of(tree.definitions.map(each => each.file.package))
  for definition in tree.definitions {
    for former in definition.file.former_packages {
      if present.has(former) { continue }
      @renamed_from.get_or_insert(definition.file.package, []).push_unique(former)
    }
  }
}

// Returns the package's other names, back through all its renames.
pub fn FormerPackages.of(self, package: Str) -> List<Text> {
  var names: List<Text> = [package], at: Size = 0
  while at < names.size {
    for former in @renamed_from.get(names[at]) else [] { names.push_unique(former) }
    at += 1
  }

  names.split_off(1)
}
