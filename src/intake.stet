// Collects the checks of all the files, so that none is counted twice.
import ./checks { Check, CheckId }

pub type Intake { pub readonly checks: Map<CheckId, Check> = Map() }
  claim every id, check in @checks { check.id == id }

pub data Conflict { id: CheckId }

pub fn Intake.new() -> Intake {
  claim result.checks.is_empty()

  Intake {}
}

// Returns false for an exact copy of a check that's already here, as when a file was sent again.
pub fn Intake.add(edit self, take check: Check) -> Bool {
  spec given = old check
  spec before = old @checks
  claim fails == (before.get(given.id) is some(first) and first != given)
  claim if succeeds {
    @checks.get(given.id) == given and result == not before.has(given.id)
  }

  claim every other: CheckId { other == given.id or @checks.get(other) == before.get(other) }

  if @checks.get(check.id) is some(known) {
    if known != check { fail Conflict { id: check.id } }
    return false
  }

  @checks[check.id] = check
  true
}

// Returns each owner with that owner's checks, sorted by owner.
pub fn Intake.by_owner(take self) -> List<(Text, List<Check>)> {
  spec all = (old @checks).values()

  // No owner comes twice, and each has all of their own checks and no others.
  claim result.strictly_sorted((a, b) => a.0 < b.0)
  claim every pair in result {
    not pair.1.is_empty() and pair.1 == all.filter(check => check.id.owner == pair.0)
  }

  // No check is lost or comes twice.
  claim every check in all {
    any pair in result { pair.0 == check.id.owner }
  }

  claim every pair in result { pair.1.all_distinct(check => check.id) }

  var checks = List<Check>()
  for at, (_, check) in take @checks.into_list() {
    invariant checks == all[..at]

    checks.push(check)
  }

  prove checks == all and all.all_distinct(check => check.id)
  var owners = group_by_owner(checks).into_list()
  owners.sort_by(pair => pair.0[..])
  owners
}

// Unlike `group_by`, this moves the checks, which hold most of the program's memory.
fn group_by_owner(take checks: List<Check>) -> Map<Text, List<Check>> {
  claim is_grouped(result, old checks)

  var owners = Map<Text, List<Check>>()
  for at, check in take checks {
    invariant is_grouped(owners, (old checks)[..at])

    owners.get_or_insert(check.id.owner, []).push(check)
  }

  owners
}

spec fn is_grouped(owners: Map<Text, List<Check>>, checks: [Check]) -> Bool {
  (every check in checks { owners.has(check.id.owner) }) and every owner, own in owners {
    not own.is_empty() and own == checks.filter(check => check.id.owner == owner)
  }
}
