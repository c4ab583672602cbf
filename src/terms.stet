// The terms in which the claims say whose a shipped number is. No running code uses them.
import ./history { History, Signature }
import ./numbers { Range, is_covered }
import ./syntax { Message }
import ./types { is_readable }

// Whether `names` has the field's name, and each name that it or those were declared to have had.
spec fn has_all_names(names: [Text], field: Signature, holders: [Signature]) -> Bool {
  names.has(field.name)
    and (every former in field.former_names { names.has(former) })
    and (every holder in holders {
      if names.has(holder.name) {
        every former in holder.former_names { names.has(former) }
      }
    })
}

// Whether a chain of declared renames leads from `name` to the field. That's so just when no list
// that has all of the field's names can do without it.
pub spec fn was_named(field: Signature, name: Text, holders: [Signature]) -> Bool {
  every names: List<Text> {
    if has_all_names(names, field, holders) { names.has(name) }
  }
}

// Whether all that shipped with a number are this same field, and can read its present type.
pub spec fn is_heir(field: Signature, holders: [Signature]) -> Bool {
  every holder in holders {
    was_named(field, holder.name, holders) and is_readable(field.field_type, holder.field_type)
  }
}

// Whether declared renames connect `name` with the field: one of the holders has had both that name
// and one of the field's.
pub spec fn is_linked(field: Signature, name: Text, holders: [Signature]) -> Bool {
  any link in holders {
    was_named(link, name, holders) and any common: Text {
      was_named(link, common, holders) and was_named(field, common, holders)
    }
  }
}

// Like `is_heir`, for a field that has shipped with the number and may have been renamed since.
pub spec fn is_forerunner(field: Signature, holders: [Signature]) -> Bool {
  (any holder in holders { holder.name == field.name }) and every holder in holders {
    is_linked(field, holder.name, holders) and is_readable(field.field_type, holder.field_type)
  }
}

// Whether one of a number's holders has the field's very type, so that each reads the other.
pub spec fn has_type_of(field: Signature, holders: [Signature]) -> Bool {
  any holder in holders {
    is_readable(field.field_type, holder.field_type)
      and is_readable(holder.field_type, field.field_type)
  }
}

pub spec fn has_shipped_as(holders: Map<Int, List<Signature>>, name: Text, number: Int) -> Bool {
  holders.has(number) and any holder in holders[number] { holder.name == name }
}

// Whether a number has shipped with the field's name, or with one in its marks.
pub spec fn has_had(holders: Map<Int, List<Signature>>, field: Signature, number: Int) -> Bool {
  has_shipped_as(holders, field.name, number)
    or any former in field.former_names { has_shipped_as(holders, former, number) }
}

// Whether any field has shipped with a mark that gives this name.
pub spec fn has_shipped_mark(holders: Map<Int, List<Signature>>, name: Text) -> Bool {
  any number: Int {
    holders.has(number) and any holder in holders[number] { holder.former_names.has(name) }
  }
}

// Whether the name and the number have shipped together, and neither with any other.
spec fn is_pair(holders: Map<Int, List<Signature>>, name: Text, number: Int) -> Bool {
  (every other: Int { has_shipped_as(holders, name, other) == (other == number) })
    and holders.has(number)
    and every holder in holders[number] { holder.name == name }
}

// Whether a field is plainly the one that shipped with a number, and its type is still readable.
// Either it has the same name and no mark, or it has a new name and a mark with the old one.
pub spec fn is_due(holders: Map<Int, List<Signature>>, field: Signature, number: Int) -> Bool {
  holders.has(number)
    and (every holder in holders[number] { is_readable(field.field_type, holder.field_type) })
    and match field.former_names {
      [] => is_pair(holders, field.name, number)
      [former] => is_pair(holders, former, number)
        and every other: Int { not has_shipped_as(holders, field.name, other) }
      else => false
    }
}

// Whether a field with a mark has or had this name.
pub spec fn is_in_a_rename(fields: [Signature], name: Text) -> Bool {
  any field in fields {
    field.former_names.size > 0 and (field.name == name or field.former_names.has(name))
  }
}

// Whether a name has shipped with a number that no release has reserved.
pub spec fn is_live(
  holders: Map<Int, List<Signature>>,
  retired: [Range],
  name: Text,
  number: Int,
) -> Bool {
  has_shipped_as(holders, name, number) and not is_covered(retired, number)
}

// Whether each other name that a number has had was renamed to this one, and never back.
pub spec fn is_latest(name: Text, holders: [Signature]) -> Bool {
  every holder in holders {
    holder.name == name
      or (not holder.former_names.has(name)
        and any heir in holders { heir.name == name and heir.former_names.has(holder.name) })
  }
}

// The name by which the releases know a field that has at most one mark.
pub spec fn shipped_name(field: Signature) -> Text {
  if field.former_names.size > 0 { field.former_names[0] } else { field.name }
}

// Whether there's no doubt which field this is. It has at most one number, of which its shipped
// name is the latest. If it has a mark, its name is new, and the file doesn't reserve that number.
pub spec fn is_clear(
  holders: Map<Int, List<Signature>>,
  retired: [Range],
  reserved: [Range],
  field: Signature,
) -> Bool {
  opaque
  name = shipped_name(field)
  (every number: Int {
    if is_live(holders, retired, name, number) {
      is_latest(name, holders[number]) and every other: Int {
        other == number or not is_live(holders, retired, name, other)
      }
    }
  })
    and (field.former_names.size == 0
      or (field.former_names.size == 1
        and (every number: Int { not has_shipped_as(holders, field.name, number) })
        and any number: Int {
          is_live(holders, retired, name, number) and not is_covered(reserved, number)
        }))
}

// Whether every field is clear, no mark has shipped before, and no two fields have the same name or
// the same mark.
pub spec fn is_clear_edit(message: Message, fields: [Signature], history: History) -> Bool {
  every i in 0..fields.size {
    is_clear(
      history.holders,
      history.reserved.keys(),
      message.reserved + message.extensions,
      fields[i],
    )
      and (every former in fields[i].former_names { not has_shipped_mark(history.holders, former) })
      and every j in 0..i {
        shipped_name(fields[j]) != shipped_name(fields[i])
          or fields[j].former_names.size != fields[i].former_names.size
      }
  }
}

// Whether the number is the field's in the releases, and neither its type nor a reservation is in
// the way.
pub spec fn can_keep(
  holders: Map<Int, List<Signature>>,
  retired: [Range],
  reserved: [Range],
  field: Signature,
  number: Int,
) -> Bool {
  is_live(holders, retired, shipped_name(field), number)
    and not is_covered(reserved, number)
    and every holder in holders[number] { is_readable(field.field_type, holder.field_type) }
}

// Whether a field is clear and can keep the number, and no other field's mark involves that number.
pub spec fn is_owed(
  message: Message,
  fields: [Signature],
  history: History,
  field: Signature,
  number: Int,
) -> Bool {
  reserved = message.reserved + message.extensions
  is_clear(history.holders, history.reserved.keys(), reserved, field)
    and can_keep(history.holders, history.reserved.keys(), reserved, field, number)
    and (field.former_names.size > 0
      or every holder in history.holders[number] { not is_in_a_rename(fields, holder.name) })
}

// Whether a number has shipped as this field alone, and only a release's reservation is in its way.
pub spec fn is_barred_by_release(
  message: Message,
  history: History,
  field: Signature,
  number: Int,
) -> Bool {
  history.holders.has(number)
    and is_heir(field, history.holders[number])
    and is_covered(history.reserved.keys(), number)
    and not is_covered(message.reserved + message.extensions, number)
}

// Whether a fix's base gives the number to a field that can read this one's present type, and
// has its name, one in its marks, or one that releases have renamed to its name on that number.
pub spec fn is_heir_in_base(
  base: History?,
  shipped: Map<Int, List<Signature>>,
  field: Signature,
  number: Int,
) -> Bool {
  base is some(release)
    and release.holders.has(number)
    and not is_covered(release.reserved.keys(), number)
    and any holder in release.holders[number] {
      (holder.name == field.name
          or field.former_names.has(holder.name)
          or (has_shipped_as(shipped, field.name, number)
            and was_named(field, holder.name, shipped[number])))
        and is_readable(field.field_type, holder.field_type)
    }
}

// Whether the base has `holder` with the number, and nothing else of its name.
pub spec fn is_only_holder(base: History, holder: Signature, number: Int) -> Bool {
  base.records(:held(number, holder)) and every other: Int, namesake: Signature {
    if base.records(:held(other, namesake)) and namesake.name == holder.name {
      other == number and namesake == holder
    }
  }
}

// Whether each field with this name in a mark already had that mark in the base.
pub spec fn is_not_renamed_since(base: History, fields: [Signature], name: Text) -> Bool {
  every field in fields {
    if field.former_names.has(name) {
      any holder: Signature, number: Int {
        is_only_holder(base, holder, number)
          and holder.name == field.name
          and holder.former_names.has(name)
      }
    }
  }
}

// Whether the field at position `i` has its name in the base, with this number and a type that can
// read its own, and neither the base nor the file reserves the number. Its own type has to have
// shipped on the number. Any marks have to be those in the base, and then the number has to be
// written.
pub spec fn is_due_in_base(
  message: Message,
  fields: [Signature],
  shipped: Map<Int, List<Signature>>,
  base: History,
  i: Int,
  number: Int,
) -> Bool {
  0 <= i < fields.size
    and i < message.fields.size
    and is_not_renamed_since(base, fields, fields[i].name)
    and shipped.has(number)
    and has_type_of(fields[i], shipped[number])
    and not is_covered(message.reserved + message.extensions, number)
    and not is_covered(base.reserved.keys(), number)
    and any holder: Signature {
      is_only_holder(base, holder, number)
        and holder.name == fields[i].name
        and is_readable(fields[i].field_type, holder.field_type)
        and (fields[i].former_names.size == 0
          or (fields[i].former_names == holder.former_names and message.fields[i].number == number))
    }
}

// Whether each field is written just as the base has it, with a number of its own that's not
// reserved.
pub spec fn has_base_fields(message: Message, fields: [Signature], base: History) -> Bool {
  fields.size == message.fields.size and every i in 0..fields.size {
    message.fields[i].number is some(number)
      and is_only_holder(base, fields[i], number)
      and not is_covered(message.reserved + message.extensions, number)
      and not is_covered(base.reserved.keys(), number)
      and every j in 0..i { message.fields[j].number != number }
  }
}

// In a clear edit, two fields lead to one number only if just one of them has a mark.
pub proof fn rivals_differ_in_marks(
  message: Message,
  fields: [Signature],
  history: History,
  index: Int,
) {
  require 0 <= index < fields.size, is_clear_edit(message, fields, history)
  claim every i in 0..index {
    every number: Int {
      if is_live(history.holders, history.reserved.keys(), shipped_name(fields[i]), number)
          and is_live(
            history.holders,
            history.reserved.keys(),
            shipped_name(fields[index]),
            number,
          ) {
        (fields[i].former_names.size > 0) != (fields[index].former_names.size > 0)
      }
    }
  }
}
