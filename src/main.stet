import cli
import io
import system
import ./definitions
import ./files { Place }
import ./update

// Numbers the fields and enum values of .proto files, in place. Each PATH is a file or a folder of
// them.
data Options {
  edited: Edited,
  release: List<cli.File>,  // a shipped release: a folder of .proto files, or one file
  archive: List<cli.File>,  // a folder in which each entry is a shipped release
  first_release: Bool,      // nothing has shipped yet
  fix_of: cli.File?,        // the release that the edited files are a fix to
}
  where first_release == (release.is_empty() and archive.is_empty()),
    "give every shipped release with --release or --archive, or else say --first-release"

type Edited = List<cli.File> where not it.is_empty()

Options is cli.Cli { edited as "PATH" }

fn place_of(file: cli.File) -> Place { Place { name: file.text(), path: file.path() } }

fn run(options: Options) {
  // A closed pipe ends the program, so nothing is printed until the last file is saved.
  claim before files.EditedFile.save(_, _) {
    Console.print never called and io.write_stdout never called
  }

  named = options.release.map(place_of)
  archives = options.archive.map(place_of)
  places = named + archives.flat_map(files.releases_in)
  fix_of = options.fix_of.map(given => files.position_of(place_of(given), places))
  releases = places.map(release => definitions.parse_all(files.read_release(release)))
  var edited =
    files.read_edited(options.edited.map(place_of), shipped: named + archives, releases: releases)
  if fix_of is some(at) {
    edited = files.compare_with_base(edited, files.read_release(places[at]))
  }

  sources = edited.map(file => file.source())
  is_complete = options.edited.all(given => files.is_folder(given.path()))

  // Everything is decided before anything is saved, so a refusal leaves every file as it was.
  outcomes = update.run(sources, releases, fix_of, is_complete)
  var report = List<Text>()
  for index, outcome in outcomes {
    if outcome.bytes != sources[index].bytes {
      edited[index].save(outcome.bytes) catch e {
        // The files before this one stay saved, but lost output mustn't hide the failure.
        io.write_stdout(report.map(line => "{line}\n").join("")) catch _ {}
        fail e
      }
    }

    report.extend(outcome.report)
  }

  for line in report { Console.print(line) }
}

fn main() -> u8 {
  options = cli.read<Options>("field-numbers") catch e { return cli.report(e) }
  run(options) catch e {
    return io.report(2, "field-numbers: {system.unquoted_line("{e}")}")
  }

  0
}
