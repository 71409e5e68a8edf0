// Matches a saved case's values, or its code, with those that the case has now.

part of conversion

// The positions of the values that have no namesake on the other side, and so are paired in order.
// It leaves out the saved fields that were removed, and the fields that have been added.
type Leftovers { saved: List<Int>, now: List<Int> } where saved.size == now.size

// Returns a step for each value that a case now has.
fn case_steps(parts: [Offset], saved: Case, now: Case, removed: [Text]) -> List<Step> {
  if saved.name != now.name or parts.size != saved.values.size { fail Unreadable {} }
  leftovers = Leftovers.of(saved.values, now.values, removed)
  var steps = List<Step>()
  for at, target in now.values {
    source = find_namesake(target, saved.values) else leftovers.source_of(at)
    if source is some(from) and saved.values.get(from) is some(value) {
      if not can_become(value, target, has_moved: from != at) { fail Unreadable {} }
      steps.push(:convert(parts[from], value.form, target.form))
    } else {
      steps.push(:add_none)
    }
  }

  steps
}

// Fails if a saved value would be lost, or a new one made up.
fn Leftovers.of(saved: [CaseValue], now: [CaseValue], removed: [Text]) -> Leftovers {
  var sources = List<Int>(), targets = List<Int>()
  for at, value in saved {
    if find_namesake(value, now) is none and not removed.any(name => value.name == name) {
      sources.push(at)
    }
  }

  for at, value in now {
    if find_namesake(value, saved) is none { targets.push(at) }
  }

  for _ in sources.size..targets.size { drop_added_field(edit targets, now) }
  if sources.size != targets.size { fail Unreadable {} }
  Leftovers { saved: sources, now: targets }
}

// Only a named, optional field can be added. If several could be the new one, it's the last.
fn drop_added_field(edit positions: List<Int>, now: [CaseValue]) {
  added = positions.find_last_where(
    at => now.get(at) is some(value) and value.name is not none and value.is_optional
  )
  _ = positions.remove(added else fail Unreadable {})
}

// Returns the saved position that's paired with a present one, if that's a leftover.
fn Leftovers.source_of(self, at: Int) -> Int? { @saved[try @now.find(at)] }

fn find_namesake(value: CaseValue, others: [CaseValue]) -> Int? {
  name = try value.name
  others.find_where(other => other.name == name)
}

// A value can only gain or lose a name if it doesn't move, and can never swap it for another.
fn can_become(saved: CaseValue, now: CaseValue, has_moved: Bool) -> Bool {
  saved.name == now.name or (not has_moved and (saved.name is none or now.name is none))
}

// A case that's gone was renamed if a new one has its code, and was otherwise removed.
fn convert_code(code: [u8], saved: Codes, now: Codes) -> [u8] {
  name = saved.names.get(code) else return code

  // A lookup would hash the name for each value, and a forged name can be of any length.
  for now_name, now_code in now.codes {
    if now_name == name { return now_code }
  }

  if now.names.get(code) is some(now_name) and saved.codes.has(now_name) { fail Unreadable {} }
  code
}
