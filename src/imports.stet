// Works out which files each file imports. The compiler's include path isn't known, so an import
// leads to the file whose location ends most like it, and of several such, to those nearest the
// top.
import ./definitions { Definition }

// The positions of a file and those whose types it can use, and the imports that lead to them.
pub data Reach { files: Set<Int> = Set(), imports: Set<Text> = Set() }

// The files whose locations have one ending, and how many folders come before it.
data Nearest { files: List<Int>, depth: Int }

pub fn file_name(path: Str) -> Str { path.cut_last('/').1 else path }

// Returns the reach of each file.
pub fn reaches(definitions: [Definition]) -> List<Reach> {
  by_ending = index_endings(definitions)
  List.filled_by(definitions.size, start => {
    var reach = Reach {}, waiting = definitions[start].file.imports.map(each => each.path)
    reach.files.add(start)
    while waiting.pop() is some(path) {
      if reach.imports.has(path) { continue }
      reach.imports.add(path)
      ending = endings(path).first_where(each => by_ending.has(each)) else continue
      for index in by_ending[ending].files {
        reach.files.add(index)
        for each in definitions[index].file.imports {
          if each.is_public { waiting.push(each.path) }
        }
      }
    }

    reach
  })
}

fn index_endings(definitions: [Definition]) -> Map<Text, Nearest> {
  var by_ending = Map<Text, Nearest>()
  for index, definition in definitions {
    for location in definition.locations {
      for depth, ending in endings(location) { add_nearest(edit by_ending, ending, index, depth) }
    }
  }

  // A location may begin below the folders that an import names, which by custom spell the package.
  var by_package = Map<Text, Nearest>()
  for index, definition in definitions {
    for location in definition.locations {
      ending = "{definition.file.package.replace(".", "/")}/{file_name(location)}"
      add_nearest(edit by_package, ending, index, location.count("/"))
    }
  }

  for ending, nearest in by_package {
    if not by_ending.has(ending) { by_ending[ending] = nearest }
  }

  by_ending
}

fn add_nearest(edit by_ending: Map<Text, Nearest>, ending: Str, index: Int, depth: Int) {
  edit nearest = by_ending.get_or_insert(ending, Nearest { files: [], depth })
  if depth < nearest.depth { nearest = Nearest { files: [], depth } }
  if depth == nearest.depth { nearest.files.push(index) }
}

// For a/b/c, these are a/b/c, b/c and c.
pub fn endings(path: Str) -> List<Text> {
  parts = path.split('/').list()
  List.filled_by(parts.size, depth => parts[depth..].join("/"))
}
