// Chooses which shipped number one field or value keeps, of all that its names have had.
import ./doubts
import ./history { Signature }
import ./matching { Match, Matcher }
import ./numbers { range_with }
import ./syntax { Field }
import ./terms { can_keep, has_shipped_as }

// `owned` are the numbers that have shipped as this field, even if it can't keep them.
pub data Choice { found: Match, owned: List<Int> }

// `renamed` are the numbers that a field without a mark can't have.
pub fn choose(matcher: Matcher, field: Field, signature: Signature, renamed: Set<Int>) -> Choice {
  claim if succeeds {
    every number: Int {
      if matcher.owes(signature, renamed, number) { result.found == :kept(number) }
    }
  }

  claim if succeeds {
    every number in result.owned {
      has_shipped_as(matcher.holders, signature.name, number)
        or any former in signature.former_names { has_shipped_as(matcher.holders, former, number) }
    }
  }

  claim if succeeds and result.found is :kept(number) {
    matcher.allows(signature, number) and result.owned.has(number)
  }

  claim if matcher.is_clear(signature) and matcher.has_new_marks(signature) { succeeds }
  claim if succeeds and matcher.is_clear(signature) {
    every number: Int {
      result.owned.has(number)
        == (matcher.is_live(signature, number)
          and (signature.former_names.size > 0 or not renamed.has(number)))
    }
  }

  claim if succeeds and matcher.is_clear(signature) {
    every number in result.owned {
      if can_keep(matcher.holders, matcher.retired, matcher.reserved, signature, number) {
        result.found == :kept(number)
      }
    }
  }

  pending = doubts.pending_renames(matcher, field, signature)
  judged = judge_candidates(matcher, signature, pending, renamed)
  verdicts = if pending.is_empty() { without_others(matcher, judged, field) } else { judged }
  found = best_of(verdicts, field)
  doubts.check_rename_not_reserved(field, pending, found)
  doubts.check_not_renamed_back(matcher, field, signature, found)
  doubts.check_mark_not_spent(matcher, field, signature, pending, found)
  doubts.check_no_unmarked_rename(matcher, field, signature, found)
  if pending.is_empty() {
    doubts.check_not_undone(matcher, field, signature, found)
    doubts.check_not_retyped(matcher, field, verdicts, found)
  }

  doubts.check_rename_confirmed(matcher, field, signature, pending, found)
  Choice {
    found,
    owned: owned_among(matcher, verdicts, found, has_several_names: pending.size > 1),
  }
}

// Judges each number that may be the field's.
fn judge_candidates(
  matcher: Matcher,
  signature: Signature,
  pending: [Text],
  renamed: Set<Int>,
) -> List<Match> {
  proved require every name in pending { signature.former_names.has(name) }
  claim every verdict in result {
    if verdict is :kept(number) { matcher.allows(signature, number) }
  }

  claim every number: Int {
    if is_owned(result, number) {
      has_shipped_as(matcher.holders, signature.name, number)
        or any former in pending { has_shipped_as(matcher.holders, former, number) }
    }
  }

  claim every number: Int {
    if pending == signature.former_names and matcher.owes(signature, renamed, number) {
      result.size > 0 and every verdict in result { verdict == :kept(number) }
    }
  }

  claim if pending == signature.former_names and matcher.is_clear(signature) {
    (every verdict in result { matcher.is_clear_verdict(signature, verdict) })
      and every number: Int {
        is_owned(result, number)
          == (matcher.is_live(signature, number)
            and (signature.former_names.size > 0 or not renamed.has(number)))
      }
  }

  matcher.candidates(signature, pending, renamed)
    .map(number => matcher.judge(signature, pending, number))
}

spec fn is_owned(verdicts: [Match], number: Int) -> Bool {
  any verdict in verdicts {
    verdict is :kept(own) | :reserved(own) | :retyped(own) and own == number
  }
}

// One name can fit several numbers, as after another field was renamed to it and back. Then the
// field has no claim to those that the file reserves or gives to their other owners.
fn without_others(matcher: Matcher, verdicts: [Match], field: Field) -> List<Match> {
  claim every verdict in result { verdicts.has(verdict) }
  claim result == verdicts
    or any a: Int, b: Int { a != b and is_owned(verdicts, a) and is_owned(verdicts, b) }

  numbers = verdicts.filter_map(owned_number)

  // Any two of these that differ are the numbers that the second claim asks for.
  prove every number in numbers { is_owned(verdicts, number) }
  if numbers.all(number => number == numbers[0]) { return verdicts }
  verdicts.filter(verdict => {
    number = owned_number(verdict) else return true
    field.number == number
      or not (matcher.held.has(number) or range_with(matcher.reserved, number) is not none)
  })
}

fn owned_number(verdict: Match) -> Int? {
  if verdict is :kept(number) | :reserved(number) | :retyped(number) { number } else { none }
}

fn best_of(verdicts: [Match], field: Field) -> Match {
  claim if fails {
    any a: Int, b: Int { a != b and verdicts.has(:kept(a)) and verdicts.has(:kept(b)) }
  }

  claim if succeeds {
    if verdicts.is_empty() { result is :new } else { verdicts.has(result) }
  }

  if field.number is some(written) and verdicts.has(:kept(written)) { return :kept(written) }
  keepable = verdicts.filter_map(verdict => if verdict is :kept(number) { number } else { none })
  if keepable.any(number => number != keepable[0]) { fail doubts.several_numbers(field, keepable) }

  verdicts.min_by(rank) else :new
}

// Of several reasons, the one with the lowest rank is the one to tell.
table rank(found: Match) -> Int {
  :kept(_)      => 0
  :reserved(_)  => 1
  :retyped(_)   => 2
  :shared(_, _) => 3
  :retired(_)   => 4
  :new          => 5
}

// A name may have stood for several fields. Once one has been found, the other numbers are left to
// the fields that they're written on, or to any field if they may come from a leftover mark.
fn owned_among(
  matcher: Matcher,
  verdicts: [Match],
  found: Match,
  has_several_names: Bool,
) -> List<Int> {
  claim every verdict in verdicts {
    if verdict is :kept(number) | :reserved(number) | :retyped(number)
        and (verdict == found or found is not :kept(_)) {
      result.has(number)
    }
  }

  claim every number in result { is_owned(verdicts, number) }

  verdicts.filter_map(verdict => match verdict {
    :kept(number) | :reserved(number) | :retyped(number) => if verdict != found
        and found is :kept(_)
        and (has_several_names or matcher.written.has(number)) {
      none
    } else {
      number
    }
    else => none
  })
}
