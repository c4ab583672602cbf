// The terms in which the claims say whose a shipped number is. No running code uses them.
import ./history { Signature }
import ./types { is_readable }

// Whether `names` has the field's name, and each name that it or those were declared to have had.
spec fn has_all_names(names: [Text], field: Signature, holders: [Signature]) -> Bool {
  names.has(field.name)
    and (every former in field.former_names { names.has(former) })
    and (every holder in holders {
      if names.has(holder.name) {
        every former in holder.former_names { names.has(former) }
      }
    })
}

// Whether a chain of declared renames leads from `name` to the field. That's so just when no list
// that has all of the field's names can do without it.
pub spec fn was_named(field: Signature, name: Text, holders: [Signature]) -> Bool {
  every names: List<Text> {
    if has_all_names(names, field, holders) { names.has(name) }
  }
}

// Whether all that shipped with a number are this same field, and can read its present type.
pub spec fn is_heir(field: Signature, holders: [Signature]) -> Bool {
  every holder in holders {
    was_named(field, holder.name, holders) and is_readable(field.field_type, holder.field_type)
  }
}

pub spec fn has_shipped_as(holders: Map<Int, List<Signature>>, name: Text, number: Int) -> Bool {
  holders.has(number) and any holder in holders[number] { holder.name == name }
}

// Whether the name and the number have shipped together, and neither with any other.
spec fn is_pair(holders: Map<Int, List<Signature>>, name: Text, number: Int) -> Bool {
  (every other: Int { has_shipped_as(holders, name, other) == (other == number) })
    and holders.has(number)
    and every holder in holders[number] { holder.name == name }
}

// Whether a field is plainly the one that shipped with a number, and its type is still readable.
// Either it has the same name and no mark, or it has a new name and a mark with the old one.
pub spec fn is_due(holders: Map<Int, List<Signature>>, field: Signature, number: Int) -> Bool {
  holders.has(number)
    and (every holder in holders[number] { is_readable(field.field_type, holder.field_type) })
    and match field.former_names {
      [] => is_pair(holders, field.name, number)
      [former] => is_pair(holders, former, number)
        and every other: Int { not has_shipped_as(holders, field.name, other) }
      else => false
    }
}

// Whether a field with a mark has or had this name.
pub spec fn is_in_a_rename(fields: [Signature], name: Text) -> Bool {
  any field in fields {
    field.former_names.size > 0 and (field.name == name or field.former_names.has(name))
  }
}
