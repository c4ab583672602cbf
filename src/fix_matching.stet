// Matches the fields or values of a fix with those of its base, whatever other releases did to
// them. Any that this leaves open are judged against every release, as on the main line.
part of matching

// A field or a value as the base has it.
data Origin { signature: Signature, number: Int }

// What's decided of a fix's field. `name` is the one that it's known by in the base, or else in the
// releases, and `taken` are the numbers that a new field can't have by one of their other names.
data Settled { found: Match, name: Text, taken: List<Int> }

fn Settled.choice(self) -> Choice {
  Choice { found: @found, owned: if @found is :kept(number) { [number] } else { [] } }
}

spec fn are_origins(origins: Map<Text, Origin>, base: History) -> Bool {
  (every name, origin in origins {
    origin.signature.name == name and base.records(:held(origin.number, origin.signature))
  })
    and every number: Int, holder: Signature {
      if base.records(:held(number, holder)) { origins.has(holder.name) }
    }
}

// One release has each name only once.
fn origins_in(base: History) -> Map<Text, Origin> {
  claim are_origins(result, base)

  var origins = Map<Text, Origin>()
  for number, holders in base.holders {
    for signature in holders { origins[signature.name] = Origin { signature, number } }
  }

  origins
}

// Returns an entry for each of the message's fields, whose signatures are given. They're all none
// unless this is a fix.
fn Matcher.settle(
  self,
  message: Message,
  signatures: [Signature],
  base: History?,
  aliases: Aliases,
) -> List<Settled?> {
  require signatures.size == message.fields.size
  proved require @reserved == message.reserved + message.extensions
  proved require if base is some(release) { @includes(release) }
  claim if succeeds { result.size == signatures.size }
  claim if base is none {
    succeeds and every each in result { each is none }
  }

  claim if base is some(release) and has_base_fields(message, signatures, release) {
    succeeds and every i in 0..result.size {
      result[i] is some(each) and each.found is :kept(number) and message.fields[i].number == number
    }
  }

  claim if succeeds {
    every i in 0..result.size {
      if result[i] is some(each) and each.found is :kept(number) {
        @allows_in_fix(base, aliases, signatures[i], number)
      }
    }
  }

  claim if succeeds and base is some(release) {
    every i in 0..result.size {
      every number: Int {
        if is_due_in_base(message, signatures, @holders, release, i, number) {
          result[i] is some(each) and each.found == :kept(number)
        }
      }
    }
  }

  release = base else return signatures.map(_ => none)
  origins = origins_in(release)

  // Each field's name in the base, if it has been renamed since, and the other way around.
  var old_names = List<Text?>(), new_names = Map<Text, Text>()
  for index, signature in signatures {
    invariant old_names.size == index
    invariant every i in 0..index {
      if old_names[i] is some(name) { is_new_mark(origins, signatures[i], name) }
    }

    invariant every name: Text {
      if new_names.has(name) {
        any done in signatures[..index] { is_new_mark(origins, done, name) }
      }
    }

    field = message.fields[index]
    old_name = @renamed_from(field, signature, origins)
    if old_name is some(name) {
      if new_names.get(name) is some(rival) {
        fail rivalry(@kind, field, rival, origins[name].number)
      }

      new_names[name] = field.name
    }

    old_names.push(old_name)
  }

  by_name = List.filled_by(signatures.size, index => {
    signature = signatures[index]
    if old_names[index] is none and new_names.has(signature.name) { return none }
    name = old_names[index] else signature.name
    @settle_as(message.fields[index], signature, name, origins, release)
  })

  if by_name.all(each => each is not none) { return by_name }
  rest = Rest(signatures, by_name, release)
  List.filled_by(
    signatures.size,
    index => by_name[index]
      else @settle_by_later_name(message.fields[index], signatures[index], release, aliases, rest)
      else @settle_by_earlier_name(signatures[index], origins, release, aliases, rest),
  )
}

spec fn Matcher.includes(self, base: History) -> Bool {
  every number: Int, holder: Signature {
    if base.records(:held(number, holder)) { @holders.has(number) and @holders[number].has(holder) }
  }
}

spec fn Matcher.allows_in_fix(
  self,
  base: History?,
  aliases: Aliases,
  field: Signature,
  number: Int,
) -> Bool {
  @holders.has(number)
    and not is_covered(@reserved, number)
    and has_had(@holders, field, number)
    and (@type_rule is :any_readable or has_type_of(field, @holders[number]))
    and (is_heir_in_base(base, @holders, field, number)
      or @allows(field, number)
      or (base is not none
        and not is_covered(@retired, number)
        and (aliases.has(number) or is_forerunner(field, @holders[number]))))
}

spec fn is_new_mark(origins: Map<Text, Origin>, field: Signature, name: Text) -> Bool {
  field.former_names.has(name)
    and not (origins.has(field.name) and origins[field.name].signature.former_names.has(name))
}

// Returns the name of the base's field that a new mark on this one gives. The mark may have come
// with its line from another release, so if the file points to that, the written number has to
// confirm it.
fn Matcher.renamed_from(
  self,
  field: Field,
  signature: Signature,
  origins: Map<Text, Origin>,
) -> Text? {
  claim if result is some(name) { is_new_mark(origins, signature, name) }

  names = signature.former_names.filter(former => {
    origin = origins.get(former) else return false
    if origins.get(signature.name) is some(own) and own.signature.former_names.has(former) {
      return false
    }

    others = @numbers_marked(former).filter(number => number != origin.number)
    is_doubtful = others.any(number => number == field.number or @names.has(former))
    (field.number == origin.number or not is_doubtful)
      and @fits_marks(field, signature, origin.number, origins)
  })

  if names.size == 1 { return names[0] }
  names.first_where(name => origins[name].number == field.number)
}

// Whether each of a field's marks gives a name that the number has had, and none points to another
// field of the base whose number is written.
fn Matcher.fits_marks(
  self,
  field: Field,
  signature: Signature,
  number: Int,
  origins: Map<Text, Origin>,
) -> Bool {
  signature.former_names.all(former => {
    points_elsewhere =
      field.number != number and origins.get(former) is some(other) and other.number == field.number
    not points_elsewhere
      and @holders[number].any(holder => holder.name == former or holder.former_names.has(former))
  })
}

// Settles a field as the one that has this name in the base, if there's one that it can be.
fn Matcher.settle_as(
  self,
  field: Field,
  signature: Signature,
  name: Text,
  origins: Map<Text, Origin>,
  base: History,
) -> Settled? {
  proved require @includes(base), are_origins(origins, base)
  proved require name == signature.name or signature.former_names.has(name)
  claim if result is some(each) and each.found is :kept(number) {
    @allows_in_fix(base, no_aliases, signature, number)
  }

  claim if name == signature.name
      and origins.get(name) is some(origin)
      and is_readable(signature.field_type, origin.signature.field_type)
      and has_type_of(signature, @holders[origin.number])
      and not is_covered(@reserved, origin.number)
      and not is_covered(base.reserved.keys(), origin.number)
      and (signature.former_names.size == 0
        or (signature.former_names == origin.signature.former_names
          and field.number == origin.number)) {
    result is some(each) and each.found == :kept(origin.number)
  }

  origin = try origins.get(name)
  if not @fits_marks(field, signature, origin.number, origins)
      or base.reserved.any(range => range.has(origin.number)) {
    return none
  }

  found = try @verdict_on(field, signature, origin, base)
  Settled { found, name, taken: @taken_by(signature, origin) }
}

fn Matcher.verdict_on(
  self,
  field: Field,
  signature: Signature,
  origin: Origin,
  base: History,
) -> Match? {
  number = origin.number
  if not @has_type_for(signature, origin) {
    return @other_number(field, signature, origin, base) else :retyped(number)
  }

  if range_with(@reserved, number) is none { return :kept(number) }

  // The usual rules refuse a rename to a reserved number.
  if signature.name != origin.signature.name { return none }
  @other_number(field, signature, origin, base) else :reserved(number)
}

// Only the origin has to be able to read the type, since one that has shipped on the number sends
// no value that's new.
fn Matcher.has_type_for(self, signature: Signature, origin: Origin) -> Bool {
  is_readable(signature.field_type, origin.signature.field_type)
    and (@type_rule is :any_readable or has_shipped_type(signature, @holders[origin.number]))
}

// A field that has to leave its number may have another in a later release. But once its name has
// been renamed away, a number with that name may be another field's, and has to be written.
fn Matcher.other_number(
  self,
  field: Field,
  signature: Signature,
  origin: Origin,
  base: History,
) -> Match? {
  claim if result is some(found) {
    found is :kept(number)
      and @allows(signature, number)
      and (has_shipped_as(@holders, signature.name, number)
        or has_shipped_as(@holders, origin.signature.name, number))
  }

  verdicts = [signature.name, origin.signature.name]
    .flat_map(
      name => @numbers_of(name)
        .filter(number => number == field.number or not @numbers_by_mark.has(name))
    )
    .filter(number => not base.holders.has(number))
    .map(number => @judge(signature, signature.former_names, number))
    .filter(verdict => verdict is :kept(_))
  if field.number is some(written) and verdicts.has(:kept(written)) { return :kept(written) }
  if verdicts.all(verdict => verdict == verdicts[0]) { verdicts.first() } else { none }
}

fn Matcher.taken_by(self, signature: Signature, origin: Origin) -> List<Int> {
  name = origin.signature.name
  if signature.former_names.is_empty() and successor_of(name, @holders[origin.number]) is none {
    return []
  }

  // A name that no release has renamed has stood for one field, which takes all its numbers along.
  others = if @numbers_by_mark.has(name) { [] } else { @numbers_of(name) }
  [origin.number] + others.filter(number => not @written.has(number))
}
