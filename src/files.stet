// Finds, reads and saves definition files.
import error
import file_changes { Snapshot }
import file_details
import io
import system
import ./definitions { Source, Tree }
import ./imports { file_name }
import ./locations { Link }

// A file or folder, and how to name it in a message.
pub data Place { name: Text, path: Path }

pub type EditedFile {
  place: Place,
  snapshot: Snapshot,
  // Its own location, and those of its copies.
  locations: List<Text>,
  is_in_base: Bool = false,
}

// `below` is a path below the folder that was searched, or none if a file was given.
data Entry { place: Place, below: Text? }

// `links` are those that a search didn't follow.
data Found { files: List<Entry> = [], links: List<Entry> = [] }

fn Place.name_of(self, below: Str) -> Text { "{@name.trim_suffix("/")}/{below}" }

// Returns the file itself, or the .proto files anywhere below a folder. A walk doesn't follow links
// to folders, so in a release they're refused: a shipped number may be behind one. Among the edited
// files they only get a warning, since build tools leave such links.
fn find(place: Place, is_release: Bool) -> Found {
  stat = io.stat(place.path) else fail io.error(place.path, :missing)
  if stat.kind is not :folder { return Found { files: [Entry { place, below: none }] } }

  var found = Found {}
  for entry in io.walk(place.path, below => below != ".git") {
    name = place.name_of(entry.name)
    if entry.stat.kind is :folder { continue }
    inner = Entry { place: Place { name, path: entry.path }, below: entry.name }
    if is_definition(name) {
      found.files.push(inner)
    } else if entry.stat.kind is :link {
      if is_release { check_shipped_link(inner.place) } else { warn_of_edited_link(inner.place) }
      found.links.push(inner)
    }
  }

  if found.files.is_empty() { fail error.other("{place.name} has no .proto files") }
  found
}

fn check_shipped_link(link: Place) {
  target = io.stat(link.path)
    else fail error.other("{link.name} is a broken link, which a release can't have")

  if target.kind is :folder {
    fail error.other("{link.name} is a link to a folder, which a release can't have")
  }
}

fn warn_of_edited_link(link: Place) {
  // A link that leaves the folder can't be looked at, so it may lead to anything.
  is_file = (io.stat(link.path)?.kind == :file) catch _ { false }
  if not is_file {
    Log.line(
      "field-numbers: warning: the link {link.name} isn't followed. If it has definitions, give it as a PATH"
    )
  }
}

fn is_definition(name: Str) -> Bool { name.lower_ascii().ends_with(".proto") }

pub fn is_folder(path: Path) -> Bool { io.stat(path)?.kind == :folder }

// Anything else in an archive is refused, since it may be a release in a form that can't be read.
pub fn releases_in(archive: Place) -> List<Place> {
  var releases = List<Place>()
  for entry in io.list_names(archive.path) {
    if entry.starts_with(".") or entry.starts_with("README") { continue }
    place = Place { name: archive.name_of(entry), path: "{archive.path}/{entry}" }
    if not is_definition(entry) and not is_folder(place.path) {
      fail error.other("{place.name} isn't a release: it's not a folder or a .proto file")
    }

    releases.push(place)
  }

  if releases.is_empty() { fail error.other("{archive.name} has no releases") }
  releases
}

// Returns which of the releases a path leads to, however it's spelled.
pub fn position_of(given: Place, releases: [Place]) -> Size {
  releases.find_where(release => io.is_same_file(given.path, release.path))
    else fail error.other("{given.name} isn't one of the releases given by --release or --archive")
}

// A release may hold exact copies of a file, such as a shared one in each component's folder.
pub fn read_release(release: Place) -> List<Source> {
  var sources = List<Source>(), positions = Map<List<u8>, Size>()
  for entry in find(release, is_release: true).files {
    bytes = io.read(entry.place.path)
    location = entry.below else "{file_name(release.name)}"
    if positions.get(bytes) is some(original) {
      sources[original].locations.push(location)
    } else {
      positions[bytes] = sources.size
      sources.push(Source { path: entry.place.name, bytes, locations: [location] })
    }
  }

  sources
}

// Returns each edited file and its absolute path.
fn find_edited(places: [Place]) -> List<(Place, Text)> {
  var edited = List<(Place, Text)>(), links = List<Link>()
  for given in places {
    found = find(given, is_release: false)

    // It has just been found, so it can only lack a path by being a pipe.
    absolute = io.real_path(given.path) catch io.Error { reason: :missing, .. } { given.name }
    real = absolute.trim_suffix("/")
    for entry in found.files {
      edited.push(
        (entry.place, if entry.below is some(below) { "{real}/{below}" } else { "{real}" })
      )
    }

    for entry in found.links {
      below = entry.below else panic("a link is only found in a folder")
      links.push(
        Link(real, below, system.decode_file_name(file_details.link_target(entry.place.path)))
      )
    }
  }

  edited.map(((place, path)) => (place, locations.through_links(path, links)))
}

// `shipped` are the places that mustn't be edited, and `releases` is what has been read from them.
pub fn read_edited(places: [Place], shipped: [Place], releases: [Tree]) -> List<EditedFile> {
  found = find_edited(places)
  located = locations.below_top(
    found.map(((_, path)) => path),
    releases.flat_map(release => release.definitions.flat_map(each => each.locations)),
  )

  List.filled_by(found.size, index => {
    place = found[index].0
    if shipped.any(release => io.is_within(place.path, release.path)) {
      fail error.other("{place.name} is part of a release, so it can't be edited")
    }

    snapshot = file_changes.snapshot(place.path)
    if snapshot.bytes is none { fail io.error(place.path, :missing) }
    EditedFile { place, snapshot, locations: [located[index]] }
  })
}

// Notes which of a fix's files are as they are in its base. Those may have copies, as they do
// there.
pub fn compare_with_base(take edited: List<EditedFile>, base: [Source]) -> List<EditedFile> {
  shipped = Set.of(base.map(source => source.bytes))
  var kept = List<EditedFile>(), positions = Map<List<u8>, Size>()
  for file in take edited {
    bytes = file.source().bytes
    if positions.get(bytes) is some(original) {
      kept[original].locations.extend(file.locations)
    } else {
      is_in_base = shipped.has(bytes)
      if is_in_base { positions[bytes] = kept.size }
      kept.push(EditedFile { ..file, is_in_base })
    }
  }

  kept
}

pub fn EditedFile.source(self) -> Source {
  bytes = @snapshot.bytes else panic("it was there when it was read")
  Source { path: @place.name, bytes, locations: @locations, is_in_base: @is_in_base }
}

// Replaces the file in one step, unless someone has changed it since it was read.
pub fn EditedFile.save(self, bytes: [u8]) { @snapshot.replace_if_unchanged(@place.path, bytes) }
