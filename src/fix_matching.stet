// Matches the fields or values of a fix with those of its base, whatever other releases did to
// them. Any that this leaves open are judged against every release, as on the main line.
part of matching

// A field or a value as the base has it.
data Origin { signature: Signature, number: Int }

// What the base decides of an edited field. `name` is the one that it has there, and `taken` are
// the numbers that a new field can't have by one of their other names.
data Settled { found: Match, name: Text, taken: List<Int> }

fn Settled.choice(self) -> Choice {
  Choice { found: @found, owned: if @found is :kept(number) { [number] } else { [] } }
}

// One release has each name only once.
fn origins_in(base: History) -> Map<Text, Origin> {
  var origins = Map<Text, Origin>()
  for number, holders in base.holders {
    for signature in holders { origins[signature.name] = Origin { signature, number } }
  }

  origins
}

// Returns an entry for each field. They're all none unless this is a fix.
fn Matcher.settle(self, signatures: [Signature], base: History?) -> List<Settled?> {
  release = base else return signatures.map(_ => none)
  origins = origins_in(release)
  renamed = Set.of(signatures.flat_map(signature => new_marks(signature, origins)))
  blocked = @reserved + release.reserved.keys()
  signatures.map(signature => {
    origin = try origins.get(signature.name)
    if renamed.has(signature.name)
        or not new_marks(signature, origins).is_empty()
        or not is_readable(signature.field_type, origin.signature.field_type)
        or range_with(blocked, origin.number) is not none {
      return none
    }

    name = origin.signature.name
    has_other_name = not signature.former_names.is_empty()
      or successor_of(name, @holders[origin.number]) is not none
    taken: List<Int> = if has_other_name { [origin.number] } else { [] }
    Settled { found: :kept(origin.number), name, taken }
  })
}

// Returns the names in a field's marks, but for those that it already had in the base.
fn new_marks(signature: Signature, origins: Map<Text, Origin>) -> List<Text> {
  own = origins.get(signature.name) else return signature.former_names
  signature.former_names.filter(former => not own.signature.former_names.has(former))
}
