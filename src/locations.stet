// A file's *location* is its path below the top of its release, or of the edited files. Imports are
// resolved by locations, so it doesn't matter how a path was spelled.
import ./imports { endings }

// Takes the edited files' absolute paths, and the locations in every release. The top is the
// deepest folder that has all the files, unless the releases show that those lie in a subfolder.
pub fn below_top(paths: [Text], shipped: [Text]) -> List<Text> {
  require not paths.is_empty()

  parts = paths.map(path => path.split('/').list())
  var top = parts[0].size - 1
  for each in parts {
    while top >= each.size or each[..top] != parts[0][..top] { top -= 1 }
  }

  known = Set.of(Set.of(shipped).keys().flat_map(location => endings(location)))
  found = count_known(parts, top, known)
  while found > 0 and top > 0 and count_known(parts, top - 1, known) == found { top -= 1 }
  parts.map(each => each[top..].join("/"))
}

fn count_known(parts: [List<Str>], top: Int, known: Set<Text>) -> Int {
  parts.count(each => known.has(each[top..].join("/")))
}

// A link in an edited folder. These are absolute paths, and `folder` is the one that was given.
pub data Link { folder: Text, path: Text, target: Text }

// `written` is the target as the link has it.
pub fn Link.new(folder: Str, below: Str, written: Str) -> Link {
  path = "{folder}/{below}"
  full = if written.starts_with("/") { "{written}" } else { "{path}/../{written}" }
  var parts = List<Str>()
  for part in full.split('/') {
    if part == ".." { _ = parts.pop() } else if part is not "" | "." { parts.push(part) }
  }

  Link { folder, path, target: "/{parts.join("/")}" }
}

// A file that an edited folder only links to is where the link puts it, as it is in a release.
pub fn through_links(path: Str, links: [Link]) -> Text {
  links
      .filter(link => path.starts_with("{link.target}/") and not path.starts_with("{link.folder}/"))
      .map(link => "{link.path}{path[link.target.size..]}")
      .min()
    else "{path}"
}
