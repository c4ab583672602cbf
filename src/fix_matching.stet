// Matches the fields or values of a fix with those of its base, whatever other releases did to
// them. Any that this leaves open are judged against every release, as on the main line.
part of matching

// A field or a value as the base has it.
data Origin { signature: Signature, number: Int }

// What the base decides of an edited field. `name` is the one that it has there, and `taken` are
// the numbers that a new field can't have by one of their other names.
data Settled { found: Match, name: Text, taken: List<Int> }

fn Settled.choice(self) -> Choice {
  Choice { found: @found, owned: if @found is :kept(number) { [number] } else { [] } }
}

// One release has each name only once.
fn origins_in(base: History) -> Map<Text, Origin> {
  var origins = Map<Text, Origin>()
  for number, holders in base.holders {
    for signature in holders { origins[signature.name] = Origin { signature, number } }
  }

  origins
}

// Returns an entry for each field. They're all none unless this is a fix.
fn Matcher.settle(
  self,
  fields: [Field],
  signatures: [Signature],
  base: History?,
) -> List<Settled?> {
  release = base else return fields.map(_ => none)
  origins = origins_in(release)
  renames = fields.map(field => @renamed_origin(field, origins))
  var new_names = Map<Text, Text>()
  for index, field in fields {
    origin = renames[index] else continue
    if new_names.get(origin.signature.name) is some(rival) {
      fail rivalry(@kind, field, rival, origin.number)
    }

    new_names[origin.signature.name] = field.name
  }

  retired = release.reserved.keys()
  List.filled_by(fields.size, index => {
    field = fields[index]
    if renames[index] is none and new_names.has(field.name) { return none }
    origin = try origins.get(renames[index]?.signature.name else field.name)
    if not @fits_marks(field, origin, origins) or range_with(retired, origin.number) is not none {
      return none
    }

    found = try @verdict_on(field, signatures[index], origin, release)
    Settled { found, name: origin.signature.name, taken: @taken_by(signatures[index], origin) }
  })
}

// Returns the base's field that a new mark on this one names. The mark may have come with its line
// from another release, so if the file points to that, the written number has to confirm it.
fn Matcher.renamed_origin(self, field: Field, origins: Map<Text, Origin>) -> Origin? {
  own = origins.get(field.name)
  named = field.marks.former_names.filter_map(former => {
    origin = try origins.get(former)
    if own is some(shipped) and shipped.signature.former_names.has(former) { return none }
    others = (@numbers_by_mark.get(former) else []).filter(number => number != origin.number)
    is_doubtful = others.any(number => number == field.number or @names.has(former))
    if is_doubtful and field.number != origin.number { return none }
    if @fits_marks(field, origin, origins) { origin } else { none }
  })

  if named.size == 1 { return named[0] }
  named.first_where(origin => origin.number == field.number)
}

// Whether each of a field's marks gives a name that the origin's number has had, and none points to
// another field of the base whose number is written.
fn Matcher.fits_marks(self, field: Field, origin: Origin, origins: Map<Text, Origin>) -> Bool {
  field.marks.former_names.all(former => {
    points_elsewhere = origins.get(former) is some(other)
      and other.number == field.number
      and other.number != origin.number
    not points_elsewhere
      and @holders[origin.number].any(
        holder => holder.name == former or holder.former_names.has(former)
      )
  })
}

// A type is compared only with the origin's, since a compatible one sends no value that's new.
fn Matcher.verdict_on(
  self,
  field: Field,
  signature: Signature,
  origin: Origin,
  base: History,
) -> Match? {
  number = origin.number
  if not is_readable(signature.field_type, origin.signature.field_type) {
    return @other_number(field, signature, origin, base) else :retyped(number)
  }

  if range_with(@reserved, number) is none { return :kept(number) }

  // The usual rules refuse a rename to a reserved number.
  if field.name != origin.signature.name { return none }
  @other_number(field, signature, origin, base) else :reserved(number)
}

// A field that has to leave its number may have another in a later release. But once its name has
// been renamed away, a number with that name may be another field's, and has to be written.
fn Matcher.other_number(
  self,
  field: Field,
  signature: Signature,
  origin: Origin,
  base: History,
) -> Match? {
  verdicts = [field.name, origin.signature.name]
    .flat_map(
      name => @numbers_of(name)
        .filter(number => number == field.number or not @numbers_by_mark.has(name))
    )
    .filter(number => not base.holders.has(number))
    .map(number => @judge(signature, signature.former_names, number))
    .filter(verdict => verdict is :kept(_))
  if field.number is some(written) and verdicts.has(:kept(written)) { return :kept(written) }
  if verdicts.all(verdict => verdict == verdicts[0]) { verdicts.first() } else { none }
}

fn Matcher.taken_by(self, signature: Signature, origin: Origin) -> List<Int> {
  name = origin.signature.name
  if signature.former_names.is_empty() and successor_of(name, @holders[origin.number]) is none {
    return []
  }

  // A name that no release has renamed has stood for one field, which takes all its numbers along.
  others = if @numbers_by_mark.has(name) { [] } else { @numbers_of(name) }
  [origin.number] + others.filter(number => not @written.has(number))
}
