// Collects the checks of all the files, so that none is counted twice.
import ./checks { Check, CheckId }

pub type Intake { pub readonly checks: Map<CheckId, Check> = Map() }

pub data Conflict { id: CheckId }

pub fn Intake.new() -> Intake { Intake {} }

// Returns false for an exact copy of a check that's already here, as when a file was sent again.
pub fn Intake.add(edit self, take check: Check) -> Bool {
  spec given = old check
  spec before = old @checks
  claim fails == (before.get(given.id) is some(first) and first != given)
  claim if succeeds {
    @checks.get(given.id) == given and result == not before.has(given.id)
  }

  claim every other: CheckId { other == given.id or @checks.get(other) == before.get(other) }

  if @checks.get(check.id) is some(known) {
    if known != check { fail Conflict { id: check.id } }
    return false
  }

  @checks[check.id] = check
  true
}

// Returns each owner with that owner's checks, sorted by owner.
pub fn Intake.by_owner(take self) -> List<(Text, List<Check>)> {
  var owners = Map<Text, List<Check>>()
  for id, check in take @checks { owners.get_or_insert(id.owner, []).push(check) }

  var sorted = List<(Text, List<Check>)>()
  for owner, checks in take owners { sorted.push((owner, checks)) }
  sorted.sort_by(pair => pair.0[..])
  sorted
}
