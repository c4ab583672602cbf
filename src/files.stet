// Finds, reads and saves definition files.
import error
import file_changes { Snapshot }
import io
import ./definitions { Source }

// A file or folder, and how to name it in a message.
pub data Place { name: Text, path: Path }

pub type EditedFile { place: Place, snapshot: Snapshot }

// Returns the file itself, or the .proto files anywhere below a folder.
fn find(place: Place) -> List<Place> {
  stat = io.stat(place.path) else fail io.error(place.path, :missing)
  if stat.kind is not :folder { return [place] }

  var found = List<Place>()
  for entry in io.walk(place.path, below => below != ".git") {
    name = "{place.name.trim_suffix("/")}/{entry.name}"
    if entry.stat.kind is not :folder and name.ends_with(".proto") {
      found.push(Place { name, path: entry.path })
    }
  }

  if found.is_empty() { fail error.other("{place.name} has no .proto files") }
  found
}

pub fn read_edited(places: [Place]) -> List<EditedFile> {
  places.flat_map(find).map(place => {
    snapshot = file_changes.snapshot(place.path)
    if snapshot.bytes is none { fail io.error(place.path, :missing) }
    EditedFile { place, snapshot }
  })
}

pub fn EditedFile.source(self) -> Source {
  Source { path: @place.name, bytes: @snapshot.bytes else panic("it was there when it was read") }
}

// Replaces the file in one step, unless someone has changed it since it was read.
pub fn EditedFile.save(self, bytes: [u8]) { @snapshot.replace_if_unchanged(@place.path, bytes) }
