// Divides a history's first payments and adjustments among the checks that carried their money.
import ./checks { Entry }
import ./figures { Usd }
import ./history { History }
import ./wording { Reason }

// An adjustment whose replacement is on a later check has a portion on each of the two.
pub type Side = whole | taken_back | returned

// What one check has of one step.
pub type Portion {
  pub readonly history: read History,
  pub readonly at: Size,    // the step
  pub readonly line: Size,  // the step's own line, or for what's returned its replacement
  pub readonly side: Side,
  pub readonly standing: Usd,  // of the history, after that line's whole check
}

pub fn Portion.entry(self) -> read Entry { @history.lines[@line].entry }

pub fn Portion.is_first_payment(self) -> Bool { @history.steps[@at] is :first_payment(_) }

pub fn Portion.amount(self) -> Usd {
  if @side == :whole { @history.steps[@at].amount() } else { @entry().net() }
}

// A first payment has none.
pub fn Portion.reasons(self) -> List<Reason> {
  if @is_first_payment() { return [] }
  net = @history.lines[@at].entry.net()
  match @side {
    :whole => wording.reasons_at(@history, @at)
    :taken_back => [Reason { cause: :taken_back, amount: net }]
    :returned => [Reason { cause: :returned, amount: -net }] + wording.reasons_at(@history, @at)
  }
}

// Returns them in the order of their steps, which is the report's.
pub fn of_history(history: History) -> List<Portion> {
  standings = standings_by_check(history)
  var portions = List<Portion>()
  for at in 0..history.steps.size {
    for (line, side) in sides(history, at) {
      standing = standings[history.lines[line].entry.check]
      portions.push(Portion { history, at, line, side, standing })
    }
  }

  portions
}

// Returns the sides of a step, each with its line.
fn sides(history: History, at: Size) -> List<(Size, Side)> {
  match history.steps[at] {
    :replacement => []  // It's told with its reversal.
    :adjustment(made)
      if made.replacement is some(booking)
        and history.lines[booking].entry.check != history.lines[at].entry.check => [
          (at, :taken_back),
          (booking, :returned),
        ]
    :adjustment(_) | :first_payment(_) => [(at, :whole)]
  }
}

// A history has one payor and one owner, so a number is enough to name a check.
fn standings_by_check(history: History) -> Map<Str, Usd> {
  var standings = Map<Str, Usd>(), so_far: Usd = 0
  for line in history.lines {
    so_far += line.entry.net()
    standings[line.entry.check] = so_far
  }

  standings
}
