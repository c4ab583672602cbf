// Checks the numbers of the fields in `extend` blocks. Their authors choose them, since a message's
// extensions may be spread over files that weren't given, but a car reads them like any others.
import ./catalog { Catalog }
import ./definitions { Refusal, Releases, Tree, refusal }
import ./heirs { has_shipped_type, is_readable_by_all, lineage }
import ./history { Histories, Signature }
import ./syntax { Extension }
import ./terms { is_heir }
import ./tokens { Problem }

// `extended` is the message's identity in the catalog.
data Numbered { extended: Text, number: Int, signature: Signature }

// Refuses an extension whose number is another's, in the edited files or in any release. In a fix,
// the base alone decides whose a number is if it gives it to an extension, and a shipped number
// can't get a new type.
pub fn check_numbers(catalog: Catalog, edited: Tree, releases: Releases, histories: Histories) {
  shipped = shipped_extensions(catalog, releases.all)
  base = releases.base().map(trees => shipped_extensions(catalog, trees))
  var owners = Map<(Text, Int), Text>()
  for home, definition in edited.definitions {
    for extension in definition.file.extensions {
      Numbered { extended, number, signature } = numbered(catalog, edited, home, extension)
      line = extension.field.line
      if owners.get((extended, number)) is some(other) {
        fail refusal(
          definition.path,
          line,
          "the extensions {other} and {signature.name} of {extension.extended} both have {number}",
        )
      }

      owners[(extended, number)] = signature.name
      holders = (shipped.get((extended, number)) else [])
        + (histories.of(extended).holders.get(number) else [])
      check_heir(
        signature,
        number,
        line,
        base?.get((extended, number)) else holders,
      ) catch problem {
        fail Refusal { path: definition.path, problem }
      }

      if base is not none and not holders.is_empty() and not has_shipped_type(signature, holders) {
        fail Refusal { path: definition.path, problem: misread(signature, number, line) }
      }
    }
  }
}

// Returns the extensions of each message's identity and number.
pub fn shipped_extensions(catalog: Catalog, releases: [Tree]) -> Map<(Text, Int), List<Signature>> {
  var holders = Map<(Text, Int), List<Signature>>()
  for release in releases {
    for home, definition in release.definitions {
      for extension in definition.file.extensions {
        Numbered { extended, number, signature } = numbered(catalog, release, home, extension)
        holders.get_or_insert((extended, number), []).push_unique(signature)
      }
    }
  }

  holders
}

fn numbered(catalog: Catalog, tree: Tree, home: Size, extension: Extension) -> Numbered {
  scope = definitions.Scope { name: extension.scope, home }
  field = extension.field
  Numbered {
    extended: catalog.identity_of(catalog.resolve(tree, scope, extension.extended)),
    number: field.number else panic("the parser refuses an extension without a number"),
    signature: Signature {
      name: field.name,
      former_names: field.marks.former_names,
      field_type: catalog.type_in(tree, scope, field),
    },
  }
}

// `holders` are the fields that have shipped with the extension's number.
fn check_heir(signature: Signature, number: Int, line: Int, holders: [Signature]) {
  claim succeeds == is_heir(signature, holders)

  names = lineage(signature, signature.former_names, holders)
  if holders.first_where(holder => not names.has(holder.name)) is some(other) {
    fail Problem {
      line,
      message: "the extension {signature.name} has {number}, which has shipped as {other.name}. "
        + "If they're one field, mark it @renamed-from {other.name}. "
        + "If not, give it an unused number",
    }
  }

  if not is_readable_by_all(signature, holders) { fail misread(signature, number, line) }
}

fn misread(signature: Signature, number: Int, line: Int) -> Problem {
  Problem {
    line,
    message: "a car that knows the extension {signature.name} as {number} would misread its new "
      + "type. Give it an unused number",
  }
}
