// A whole run, apart from reading and writing files.
import ./catalog { Catalog }
import ./changed_types
import ./definitions { Refusal, Releases, Source, Tree }
import ./extensions
import ./history { Fact, Histories, History, has_shipped, is_signature_of }
import ./lookalikes { Vanished }
import ./plan
import ./report
import ./rewrite { Numbering }
import ./types { Kind }
import ./unclear_types
import ./values

// What an edited file should hold, and the lines that tell the user about it.
pub data Outcome { bytes: List<u8>, report: List<Text> }

// Returns an outcome for each edited file. For a fix, `fix_of` is the position of its base among
// the shipped releases. Unless the run `is_complete`, a shipped file that isn't among the sources
// may still be there.
pub fn run(
  sources: [Source],
  shipped: [Tree],
  fix_of: Size? = none,
  is_complete: Bool = true,
) -> List<Outcome> {
  edited = definitions.parse_all(sources)
  releases = Releases { all: shipped, fix_of }
  catalog = Catalog(edited, releases)
  unclear_types.check(catalog, edited, releases)
  number_files(sources, edited, catalog, releases, is_complete)
}

spec fn is_base_of(
  catalog: Catalog,
  releases: Releases,
  kind: Kind,
  name: Text,
  base: History?,
) -> Bool {
  at = releases.fix_of else return base is none
  at < releases.all.size and base is some(release) and every fact: Fact {
    release.records(fact)
      == has_shipped(catalog, releases.all[at..at + 1], kind, catalog.identity_of(name), fact)
  }
}

fn number_files(
  sources: [Source],
  edited: Tree,
  catalog: Catalog,
  releases: Releases,
  is_complete: Bool,
) -> List<Outcome> {
  // Each message is decided against all that the releases say of it, and nothing else.
  claim before plan.decide(message, _, past, _) {
    every fact: Fact {
      past.records(fact)
        == has_shipped(catalog, releases.all, :message, catalog.identity_of(message.name), fact)
    }
  }

  // In a fix, it's also decided against all that the base says of it.
  claim before plan.decide(message, _, _, base) {
    is_base_of(catalog, releases, :message, message.name, base)
  }

  claim before values.decide(enum, _, _, base) {
    is_base_of(catalog, releases, :enum, enum.name, base)
  }

  // Each field is judged by its own name, marks and type.
  claim before plan.decide(message, signatures, _, _) {
    signatures.size == message.fields.size and every i in 0..signatures.size {
      is_signature_of(catalog, edited, message, message.fields[i], signatures[i])
    }
  }

  // The same goes for each enum and its values.
  claim before values.decide(enum, signatures, past, _) {
    (every fact: Fact {
      past.records(fact)
        == has_shipped(catalog, releases.all, :enum, catalog.identity_of(enum.name), fact)
    })
      and signatures.size == enum.fields.size
      and every i in 0..signatures.size {
        is_signature_of(catalog, edited, enum, enum.fields[i], signatures[i])
      }
  }

  message_histories = Histories(catalog, releases, :message)
  enum_histories = Histories(catalog, releases, :enum)
  if not is_complete {
    changed_types.check(catalog, edited, releases, message_histories)
  }

  extensions.check_numbers(catalog, edited, releases, message_histories)
  vanished = Vanished(catalog, edited, releases.all, message_histories)

  var outcomes = List<Outcome>()
  for index, definition in edited.definitions {
    path = definition.path
    if not definition.is_in_base and definition.file.mark_problems.first() is some(problem) {
      fail Refusal { path, problem }
    }

    var numberings = List<Numbering>(), lines = List<Text>()
    for kind in Kind.all {
      histories = if kind is :message { message_histories } else { enum_histories }
      for declared in definition.file.declared(kind) {
        identity = catalog.identity_of(declared.name)
        past = histories.of(identity)
        base = histories.base_of(identity)
        signatures =
          declared.fields.map(field => history.signature_of(catalog, edited, declared, field))
        decided = {
          if kind is :message
              and not histories.all.has(identity)
              and vanished.check_new(definition.file, declared) is some(other) {
            lines.push(report.lookalike(path, declared, other))
          }

          match kind {
            :message => plan.decide(declared, signatures, past, base)
            :enum => values.decide(declared, signatures, past, base)
          }
        } catch problem {
          fail Refusal { path, problem }
        }

        lines.append(report.describe(path, declared, past, decided))
        numberings.push(decided.numbering)
      }
    }

    bytes = rewrite.apply(sources[index].bytes, definition.file, numberings)
    outcomes.push(Outcome { bytes, report: lines })
  }

  outcomes
}
