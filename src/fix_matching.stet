// Matches the fields or values of a fix, where the main line's rules would lose their numbers.
// Those rules only follow renames back from the latest name, and never to a reserved number. A
// field is *settled* by the first of these that fits it:
//
// 1. `settle_as`: it's the base's field that has its name, or the name in its new mark.
// 2. `settle_by_later_name`: it's a field of the base, under a name that a later release gave it.
// 3. `settle_by_earlier_name`: it's taken from another release, under a name that it later lost.
//
// Any that's left is judged against every release, as on the main line.
import graph
import ./aliases { Aliases, no_aliases }
import ./choices { Choice }
import ./doubts { rivalry }
import ./heirs {
  has_shipped_marks, has_shipped_type, is_compatible, is_one_field, lineage, successor_of,
}
import ./history { History, Signature }
import ./matching { Match, Matcher }
import ./numbers { is_covered, range_with }
import ./syntax { Field, Message }
import ./terms {
  has_base_fields, has_had, has_shipped_as, has_type_of, is_due_in_base, is_forerunner,
  is_heir_in_base,
}
import ./types { is_readable }

// A field or a value as the base has it.
data Origin { signature: Signature, number: Int }

// What's decided of a fix's field. `name` is the one that it's known by in the base, or else in the
// releases. A new field can't have the `renamed_numbers` by one of their other names.
pub data Settled { found: Match, name: Text, renamed_numbers: List<Int> = [] }

pub fn Settled.choice(self) -> Choice {
  Choice { found: @found, owned: if @found is :kept(number) { [number] } else { [] } }
}

spec fn are_origins(origins: Map<Text, Origin>, base: History) -> Bool {
  (every name, origin in origins {
    origin.signature.name == name and base.records(:held(origin.number, origin.signature))
  })
    and every number: Int, holder: Signature {
      if base.records(:held(number, holder)) { origins.has(holder.name) }
    }
}

// One release has each name only once.
fn origins_in(base: History) -> Map<Text, Origin> {
  claim are_origins(result, base)

  var origins = Map<Text, Origin>()
  for number, holders in base.holders {
    for signature in holders { origins[signature.name] = Origin { signature, number } }
  }

  origins
}

// Returns an entry for each of the message's fields, whose signatures are given. They're all none
// unless this is a fix.
pub fn settle(
  matcher: Matcher,
  message: Message,
  signatures: [Signature],
  base: History?,
  aliases: Aliases,
) -> List<Settled?> {
  require signatures.size == message.fields.size
  proved require matcher.reserved == message.reserved + message.extensions
  proved require if base is some(release) { includes_base(matcher, release) }
  claim if succeeds { result.size == signatures.size }
  claim if base is none {
    succeeds and every each in result { each is none }
  }

  claim if base is some(release) and has_base_fields(message, signatures, release) {
    succeeds and every i in 0..result.size {
      result[i] is some(each) and each.found is :kept(number) and message.fields[i].number == number
    }
  }

  claim if succeeds {
    every i in 0..result.size {
      if result[i] is some(each) and each.found is :kept(number) {
        allows_in_fix(matcher, base, aliases, signatures[i], number)
      }
    }
  }

  claim if succeeds and base is some(release) {
    every i in 0..result.size {
      every number: Int {
        if is_due_in_base(message, signatures, matcher.holders, release, i, number) {
          result[i] is some(each) and each.found == :kept(number)
        }
      }
    }
  }

  release = base else return signatures.map(_ => none)
  origins = origins_in(release)
  (old_names, new_names) = renames_since(matcher, message, signatures, origins)

  prove if has_base_fields(message, signatures, release) {
    every i in 0..signatures.size {
      old_names[i] is none and not new_names.has(signatures[i].name)
    }
  }

  prove if has_base_fields(message, signatures, release) {
    every i in 0..signatures.size {
      message.fields[i].number is some(number)
        and matcher.holders.has(number)
        and matcher.holders[number].has(signatures[i])
        and has_type_of(signatures[i], matcher.holders[number])
    }
  }

  by_name = List.filled_by(signatures.size, index => {
    signature = signatures[index]
    if old_names[index] is none and new_names.has(signature.name) { return none }
    name = old_names[index] else signature.name
    settle_as(matcher, message.fields[index], signature, name, origins, release)
  })

  if by_name.all(each => each is not none) { return by_name }
  in_use = NamesInUse(signatures, by_name, release)
  List.filled_by(
    signatures.size,
    index => by_name[index]
      else settle_by_later_name(
        matcher,
        message.fields[index],
        signatures[index],
        release,
        aliases,
        in_use,
      )
      else settle_by_earlier_name(matcher, signatures[index], origins, release, aliases, in_use),
  )
}

pub spec fn allows_in_fix(
  matcher: Matcher,
  base: History?,
  aliases: Aliases,
  field: Signature,
  number: Int,
) -> Bool {
  matcher.holders.has(number)
    and not is_covered(matcher.reserved, number)
    and has_had(matcher.holders, field, number)
    and (matcher.type_rule is :any_readable or has_type_of(field, matcher.holders[number]))
    and (is_heir_in_base(base, matcher.holders, field, number)
      or matcher.allows(field, number)
      or (base is not none
        and not is_covered(matcher.retired, number)
        and (aliases.has(number) or is_forerunner(field, matcher.holders[number]))))
}

pub spec fn includes_base(matcher: Matcher, base: History) -> Bool {
  every number: Int, holder: Signature {
    if base.records(:held(number, holder)) {
      matcher.holders.has(number) and matcher.holders[number].has(holder)
    }
  }
}

spec fn is_new_mark(origins: Map<Text, Origin>, field: Signature, name: Text) -> Bool {
  field.former_names.has(name)
    and not (origins.has(field.name) and origins[field.name].signature.former_names.has(name))
}

// Returns each field's name in the base if the fix renames it, and the new names by the old ones.
fn renames_since(
  matcher: Matcher,
  message: Message,
  signatures: [Signature],
  origins: Map<Text, Origin>,
) -> (List<Text?>, Map<Text, Text>) {
  proved require signatures.size == message.fields.size
  claim if (every signature in signatures {
    every name: Text { not is_new_mark(origins, signature, name) }
  }) {
    succeeds
  }

  claim if succeeds {
    result.0.size == signatures.size and every i in 0..signatures.size {
      if result.0[i] is some(name) { is_new_mark(origins, signatures[i], name) }
    }
  }

  claim if succeeds {
    every name: Text {
      if result.1.has(name) {
        any signature in signatures { is_new_mark(origins, signature, name) }
      }
    }
  }

  var old_names = List<Text?>(), new_names = Map<Text, Text>()
  for index, signature in signatures {
    invariant old_names.size == index

    field = message.fields[index]
    old_name = renamed_from(matcher, field, signature, origins)
    if old_name is some(name) {
      if new_names.get(name) is some(rival) {
        fail rivalry(matcher.kind, field, rival, origins[name].number)
      }

      new_names[name] = field.name
    }

    old_names.push(old_name)
  }

  (old_names, new_names)
}

// Returns the name of the base's field that a new mark on this one gives. The mark may have come
// with its line from another release, so if the file points to that, the written number has to
// confirm it.
fn renamed_from(
  matcher: Matcher,
  field: Field,
  signature: Signature,
  origins: Map<Text, Origin>,
) -> Text? {
  claim if result is some(name) { is_new_mark(origins, signature, name) }

  names = signature.former_names.filter(former => {
    origin = origins.get(former) else return false
    if origins.get(signature.name) is some(own) and own.signature.former_names.has(former) {
      return false
    }

    others = matcher.numbers_marked(former).filter(number => number != origin.number)
    is_doubtful = others.any(number => number == field.number or matcher.names.has(former))
    (field.number == origin.number or not is_doubtful)
      and fits_marks(matcher, field, signature, origin.number, origins)
  })

  if names.size == 1 { return names[0] }
  names.first_where(name => origins[name].number == field.number)
}

// Whether each of a field's marks gives a name that the number has had, and none points to another
// field of the base whose number is written.
fn fits_marks(
  matcher: Matcher,
  field: Field,
  signature: Signature,
  number: Int,
  origins: Map<Text, Origin>,
) -> Bool {
  signature.former_names.all(former => {
    points_elsewhere =
      field.number != number and origins.get(former) is some(other) and other.number == field.number
    not points_elsewhere
      and matcher.holders[number].any(
        holder => holder.name == former or holder.former_names.has(former)
      )
  })
}

// Settles a field as the one that has this name in the base, if there's one that it can be.
fn settle_as(
  matcher: Matcher,
  field: Field,
  signature: Signature,
  name: Text,
  origins: Map<Text, Origin>,
  base: History,
) -> Settled? {
  proved require includes_base(matcher, base), are_origins(origins, base)
  proved require name == signature.name or signature.former_names.has(name)
  claim if result is some(each) and each.found is :kept(number) {
    allows_in_fix(matcher, base, no_aliases, signature, number)
  }

  claim if name == signature.name
      and origins.get(name) is some(origin)
      and is_readable(signature.field_type, origin.signature.field_type)
      and has_type_of(signature, matcher.holders[origin.number])
      and not is_covered(matcher.reserved, origin.number)
      and not is_covered(base.reserved.keys(), origin.number)
      and (signature.former_names.size == 0
        or (signature.former_names == origin.signature.former_names
          and field.number == origin.number)) {
    result is some(each) and each.found == :kept(origin.number)
  }

  origin = try origins.get(name)
  if not fits_marks(matcher, field, signature, origin.number, origins)
      or base.reserved.any(range => range.has(origin.number)) {
    return none
  }

  found = try verdict_on(matcher, field, signature, origin, base)
  Settled { found, name, renamed_numbers: renamed_with(matcher, signature, origin) }
}

fn verdict_on(
  matcher: Matcher,
  field: Field,
  signature: Signature,
  origin: Origin,
  base: History,
) -> Match? {
  number = origin.number
  if not has_type_for(matcher, signature, origin) {
    return other_number(matcher, field, signature, origin, base) else :retyped(number)
  }

  if range_with(matcher.reserved, number) is none { return :kept(number) }

  // The usual rules refuse a rename to a reserved number.
  if signature.name != origin.signature.name { return none }
  other_number(matcher, field, signature, origin, base) else :reserved(number)
}

// Only the origin has to be able to read the type, since one that has shipped on the number sends
// no value that's new.
fn has_type_for(matcher: Matcher, signature: Signature, origin: Origin) -> Bool {
  is_readable(signature.field_type, origin.signature.field_type)
    and (matcher.type_rule is :any_readable
      or has_shipped_type(signature, matcher.holders[origin.number]))
}

// A field that has to leave its number may have another in a later release. But once its name has
// been renamed away, a number with that name may be another field's, and has to be written.
fn other_number(
  matcher: Matcher,
  field: Field,
  signature: Signature,
  origin: Origin,
  base: History,
) -> Match? {
  claim if result is some(found) {
    found is :kept(number)
      and matcher.allows(signature, number)
      and (has_shipped_as(matcher.holders, signature.name, number)
        or has_shipped_as(matcher.holders, origin.signature.name, number))
  }

  verdicts = [signature.name, origin.signature.name]
    .flat_map(
      name => matcher.numbers_of(name)
        .filter(number => number == field.number or not matcher.numbers_by_mark.has(name))
    )
    .filter(number => not base.holders.has(number))
    .map(number => matcher.judge(signature, signature.former_names, number))
    .filter(verdict => verdict is :kept(_))
  if field.number is some(written) and verdicts.has(:kept(written)) { return :kept(written) }
  if verdicts.all(verdict => verdict == verdicts[0]) { verdicts.first() } else { none }
}

// Returns the numbers that the field takes along, if the fix or a release has renamed it.
fn renamed_with(matcher: Matcher, signature: Signature, origin: Origin) -> List<Int> {
  name = origin.signature.name
  if signature.former_names.is_empty()
      and successor_of(name, matcher.holders[origin.number]) is none {
    return []
  }

  // A name that no release has renamed has stood for one field, which takes all its numbers along.
  others = if matcher.numbers_by_mark.has(name) { [] } else { matcher.numbers_of(name) }
  [origin.number] + others.filter(number => not matcher.written.has(number))
}

// The names that a fix's fields lay claim to, once the base has settled those that it can.
// `settled` are the base's names for those. `loose` has the fields that aren't on one of the base's
// numbers, by their names and the names in their marks.
data NamesInUse { settled: Set<Text> = Set(), loose: Map<Text, List<Text>> = Map() }

fn NamesInUse.new(signatures: [Signature], settled: [Settled?], base: History) -> NamesInUse {
  var in_use = NamesInUse {}
  for index, signature in signatures {
    if settled[index] is some(each) {
      in_use.settled.add(each.name)
      if each.found is :kept(number) and base.holders.has(number) { continue }
    }

    for name in [signature.name] + signature.former_names {
      in_use.loose.get_or_insert(name, []).push(signature.name)
    }
  }

  in_use
}

// Whether a loose field other than `field` has this name, or a mark with it.
fn NamesInUse.has_rival(self, field: Signature, name: Str) -> Bool {
  @loose.get(name) is some(fields) and fields.any(other => other != field.name)
}

// Settles a field as one of the base's, if a later release gave that one this name, and a release
// has reserved its number.
fn settle_by_later_name(
  matcher: Matcher,
  field: Field,
  signature: Signature,
  base: History,
  aliases: Aliases,
  in_use: NamesInUse,
) -> Settled? {
  proved require includes_base(matcher, base)
  claim if result is some(each) {
    each.found is :kept(number) and allows_in_fix(matcher, base, aliases, signature, number)
  }

  origins = matcher.numbers_of(signature.name)
    .filter_map(number => origin_at(matcher, number, signature, base, aliases, in_use))
  prove every each in origins {
    allows_in_fix(matcher, base, aliases, signature, each.number)
  }

  origin = try if origins.size == 1 {
    origins.first()
  } else {
    origins.first_where(each => each.number == field.number)
  }

  // The name may have gone to another field since.
  if field.number is some(written)
      and matcher.judge(signature, signature.former_names, written) is :kept(_) {
    return none
  }

  Settled { found: :kept(origin.number), name: origin.signature.name }
}

// Returns the base's field with this number, if it's free to be the one that's given.
fn origin_at(
  matcher: Matcher,
  number: Int,
  signature: Signature,
  base: History,
  aliases: Aliases,
  in_use: NamesInUse,
) -> Origin? {
  proved require has_shipped_as(matcher.holders, signature.name, number)
  claim if result is some(origin) {
    allows_in_fix(matcher, base, aliases, signature, origin.number)
  }

  in_base = try base.holders.get(number)
  if range_with(matcher.retired, number) is none
      or range_with(matcher.reserved, number) is not none
      or base.reserved.any(range => range.has(number))
      or not has_shipped_marks(signature, matcher.holders[number]) {
    return none
  }

  names = lineage(signature, signature.former_names, matcher.holders[number])
  holder = try in_base.first_where(
    each => names.has(each.name)
      and not in_use.settled.has(each.name)
      and not in_use.has_rival(signature, each.name)
  )

  // Of several of its later names, the last is the one that has the number.
  seen = aliases.leave_out([signature.name], number, matcher.holders[number])
  is_succeeded = seen.any(
    later => in_use.has_rival(signature, later.name)
      and lineage(later, later.former_names, seen).has(signature.name)
  )
  origin = Origin { signature: holder, number }
  if not is_succeeded and has_type_for(matcher, signature, origin) { origin } else { none }
}

// Settles a field that's taken from another release, though yet another has renamed it.
fn settle_by_earlier_name(
  matcher: Matcher,
  signature: Signature,
  origins: Map<Text, Origin>,
  base: History,
  aliases: Aliases,
  in_use: NamesInUse,
) -> Settled? {
  claim if result is some(each) {
    each.found is :kept(number) and allows_in_fix(matcher, base, aliases, signature, number)
  }

  numbers = matcher.numbers_of(signature.name)
  if numbers.size != 1 { return none }
  number = numbers[0]
  holders = aliases.leave_out([signature.name], number, matcher.holders[number])
  if holders.all(holder => holder.name == signature.name)
      or range_with(matcher.retired, number) is not none
      or range_with(matcher.reserved, number) is not none
      or not has_shipped_marks(signature, holders)
      or not is_compatible(signature, holders, matcher.type_rule)
      or not is_one_field(signature, holders) {
    return none
  }

  // Neither the base nor the fix may have the field under another name.
  names = holders.map(holder => holder.name)
  older_names = names_on_older_numbers(matcher, holders)
  if names.any(name => origins.get(name)?.number == number)
      or older_names.any(name => origins.has(name))
      or (names + older_names).any(name => in_use.has_rival(signature, name)) {
    return none
  }

  Settled { found: :kept(number), name: signature.name }
}

// Returns the names that a field had before it came to the number that `holders` have.
fn names_on_older_numbers(matcher: Matcher, holders: [Signature]) -> List<Text> {
  marks = holders
    .flat_map(holder => holder.former_names)
    .filter(former => holders.all(holder => holder.name != former))
  graph
    .reachable(
      marks,
      name => matcher.numbers_of(name)
        .flat_map(number => matcher.holders[number].filter(holder => holder.name == name))
        .flat_map(holder => holder.former_names),
    )
    .keys()
}
