import cli
import io
import system
import ./files { Place }
import ./update

// Numbers the fields of .proto files, in place. Each PATH is a file or a folder of them.
data Options { edited: Edited }

type Edited = List<cli.File> where not it.is_empty()

Options is cli.Cli { edited as "PATH" }

fn place_of(file: cli.File) -> Place { Place { name: file.text(), path: file.path() } }

fn run(options: Options) {
  edited = files.read_edited(options.edited.map(place_of))
  sources = edited.map(file => file.source())

  // Everything is decided before anything is saved, so a refusal leaves every file as it was.
  for index, outcome in update.run(sources, []) {
    if outcome.bytes != sources[index].bytes { edited[index].save(outcome.bytes) }
    for line in outcome.report { Console.print(line) }
  }
}

fn main() -> u8 {
  options = cli.read<Options>("field-numbers") catch e { return cli.report(e) }
  run(options) catch e {
    return io.report(2, "field-numbers: {system.unquoted_line("{e}")}")
  }

  0
}
