// Matches a fix's field or value that's written under a name from another release, where the main
// line's rules would lose its number. They only follow renames back from the latest name, and never
// to a reserved number.
part of matching

// What the base has settled of a fix's message. `taken` are the base's names for the fields that it
// has recognized. `loose` has the fields that aren't on one of the base's numbers, by their names
// and the names in their marks.
data Rest { taken: Set<Text> = Set(), loose: Map<Text, List<Text>> = Map() }

fn Rest.new(signatures: [Signature], settled: [Settled?], base: History) -> Rest {
  var rest = Rest {}
  for index, signature in signatures {
    if settled[index] is some(each) {
      rest.taken.add(each.name)
      if each.found is :kept(number) and base.holders.has(number) { continue }
    }

    for name in [signature.name] + signature.former_names {
      rest.loose.get_or_insert(name, []).push(signature.name)
    }
  }

  rest
}

// Whether a loose field other than `field` has this name, or a mark with it.
fn Rest.has_rival(self, field: Signature, name: Str) -> Bool {
  @loose.get(name) is some(fields) and fields.any(other => other != field.name)
}

// Settles a field as one of the base's, if a later release gave that one this name, and a release
// has reserved its number.
fn Matcher.settle_by_later_name(
  self,
  field: Field,
  signature: Signature,
  base: History,
  aliases: Aliases,
  rest: Rest,
) -> Settled? {
  proved require @includes(base)
  claim if result is some(each) {
    each.found is :kept(number) and @allows_in_fix(base, aliases, signature, number)
  }

  origins = @numbers_of(signature.name)
    .filter_map(number => @origin_at(number, signature, base, aliases, rest))
  prove every each in origins { @allows_in_fix(base, aliases, signature, each.number) }
  origin = try if origins.size == 1 {
    origins.first()
  } else {
    origins.first_where(each => each.number == field.number)
  }

  // The name may have gone to another field since.
  if field.number is some(written)
      and @judge(signature, signature.former_names, written) is :kept(_) {
    return none
  }

  Settled { found: :kept(origin.number), name: origin.signature.name, taken: [] }
}

// Returns the base's field with this number, if it's free to be the one that's given.
fn Matcher.origin_at(
  self,
  number: Int,
  signature: Signature,
  base: History,
  aliases: Aliases,
  rest: Rest,
) -> Origin? {
  proved require has_shipped_as(@holders, signature.name, number)
  claim if result is some(origin) { @allows_in_fix(base, aliases, signature, origin.number) }

  in_base = try base.holders.get(number)
  if range_with(@retired, number) is none
      or range_with(@reserved, number) is not none
      or base.reserved.any(range => range.has(number))
      or not has_shipped_marks(signature, @holders[number]) {
    return none
  }

  names = lineage(signature, signature.former_names, @holders[number])
  holder = try in_base.first_where(
    each => names.has(each.name)
      and not rest.taken.has(each.name)
      and not rest.has_rival(signature, each.name)
  )

  // Of several of its later names, the last is the one that has the number.
  seen = aliases.leave_out([signature.name], number, @holders[number])
  is_succeeded = seen.any(
    later => rest.has_rival(signature, later.name)
      and lineage(later, later.former_names, seen).has(signature.name)
  )
  origin = Origin { signature: holder, number }
  if not is_succeeded and @has_type_for(signature, origin) { origin } else { none }
}

// Settles a field that's taken from another release, though yet another has renamed it.
fn Matcher.settle_by_earlier_name(
  self,
  signature: Signature,
  origins: Map<Text, Origin>,
  base: History,
  aliases: Aliases,
  rest: Rest,
) -> Settled? {
  claim if result is some(each) {
    each.found is :kept(number) and @allows_in_fix(base, aliases, signature, number)
  }

  numbers = @numbers_of(signature.name)
  if numbers.size != 1 { return none }
  number = numbers[0]
  holders = aliases.leave_out([signature.name], number, @holders[number])
  if holders.all(holder => holder.name == signature.name)
      or range_with(@retired, number) is not none
      or range_with(@reserved, number) is not none
      or not has_shipped_marks(signature, holders)
      or not is_compatible(signature, holders, @type_rule)
      or not is_one_field(signature, holders) {
    return none
  }

  // Neither the base nor the fix may have the field under another name.
  names = holders.map(holder => holder.name)
  older_names = @names_on_older_numbers(holders)
  if names.any(name => origins.get(name)?.number == number)
      or older_names.any(name => origins.has(name))
      or (names + older_names).any(name => rest.has_rival(signature, name)) {
    return none
  }

  Settled { found: :kept(number), name: signature.name, taken: [] }
}

// Returns the names that a field had before it came to the number that `holders` have.
fn Matcher.names_on_older_numbers(self, holders: [Signature]) -> List<Text> {
  marks = holders
    .flat_map(holder => holder.former_names)
    .filter(former => holders.all(holder => holder.name != former))
  graph
    .reachable(
      marks,
      name => @numbers_of(name)
        .flat_map(number => @holders[number].filter(holder => holder.name == name))
        .flat_map(holder => holder.former_names),
    )
    .keys()
}
