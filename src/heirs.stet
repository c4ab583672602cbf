// Compares a field with a number's *holders*, which are the fields that have shipped with it. The
// field is their heir if declared renames lead from their names to its own, and its type fits.
import ./history { History, Signature }
import ./terms { is_linked, was_named }
import ./types { Kind, is_readable, is_same }

// Returns a field's names, back through the renames that shipped with one number.
pub fn lineage(signature: Signature, renamed_from: [Text], holders: [Signature]) -> List<Text> {
  proved require every name in renamed_from { signature.former_names.has(name) }
  claim result.has(signature.name) and every name in renamed_from { result.has(name) }
  claim every name in result { was_named(signature, name, holders) }
  claim every holder in holders {
    if result.has(holder.name) {
      every former in holder.former_names { result.has(former) }
    }
  }

  var names = copy renamed_from, at: Size = 0
  names.push_unique(signature.name)
  while at < names.size {
    invariant every holder in holders {
      if names[..at].has(holder.name) {
        every former in holder.former_names { names.has(former) }
      }
    }

    spec earlier = names
    for index, holder in holders {
      invariant every done in holders[..index] {
        if done.name == earlier[at] {
          every former in done.former_names { names.has(former) }
        }
      }

      if holder.name != names[at] { continue }
      for former in holder.former_names { names.push_unique(former) }
    }

    at += 1
  }

  names
}

// Returns the name that a release renamed this one to.
pub fn successor_of(name: Str, holders: [Signature]) -> Text? {
  holders.first_where(holder => holder.name != name and holder.former_names.has(name))?.name
}

// Whether each of a field's marks has shipped beside its name, as on a line that's copied.
pub fn has_shipped_marks(signature: Signature, holders: [Signature]) -> Bool {
  signature.former_names.all(
    former => holders.any(
      holder => holder.name == signature.name and holder.former_names.has(former)
    )
  )
}

// Whether declared renames connect each of the holders with the field.
pub fn is_one_field(signature: Signature, holders: [Signature]) -> Bool {
  claim if result {
    every holder in holders { is_linked(signature, holder.name, holders) }
  }

  own = lineage(signature, signature.former_names, holders)
  links =
    holders.filter(link => lineage(link, link.former_names, holders).any(name => own.has(name)))
  holders.all(
    holder => links.any(link => lineage(link, link.former_names, holders).has(holder.name))
  )
}

// Which types a field may have on a shipped number: any that all its holders can read, or only such
// a type that one of them has had.
pub type TypeRule = any_readable | only_shipped

// Cars with a fix also read newer releases, so a fix can't narrow a field's type. An enum's values
// have no types to compare, so their rule is the same in a fix.
pub fn type_rule_for(kind: Kind, base: History?) -> TypeRule {
  if kind is :message and base is not none { :only_shipped } else { :any_readable }
}

// Whether a field's type lets it have the number that `holders` have shipped with.
pub fn is_compatible(signature: Signature, holders: [Signature], rule: TypeRule) -> Bool {
  is_readable_by_all(signature, holders)
    and (rule is :any_readable or has_shipped_type(signature, holders))
}

pub fn has_shipped_type(signature: Signature, holders: [Signature]) -> Bool {
  holders.any(holder => is_same(signature.field_type, holder.field_type))
}

pub fn is_readable_by_all(signature: Signature, holders: [Signature]) -> Bool {
  holders.all(holder => is_readable(signature.field_type, holder.field_type))
}
