// Divides a history's first payments and adjustments among the checks that carried their money.
import ./causes { Reason }
import ./checks { CheckNumber, Entry }
import ./figures { Usd }
import ./history { History, Step }
import ./pairing { Line }

// An adjustment whose replacement is on a later check has a portion on each of the two.
pub type Side = whole | taken_back | returned

// What one check has of one step.
pub type Portion {
  pub readonly history: read History,
  pub readonly at: Size,    // the step
  pub readonly line: Size,  // the step's own line, or for what's returned its replacement
  pub readonly side: Side,
  pub readonly standing: Usd,  // of the history, after that line's whole check
}
  claim is_side_of(@history, @at, @line, @side)

spec fn is_side_of(history: History, at: Size, line: Size, side: Side) -> Bool {
  at < history.steps.size
    and line < history.lines.size
    and history.steps[at] is not :replacement
    and (side != :whole) == is_divided(history, at)
    and if side == :returned { history.steps[at].replaced_by() == line } else { line == at }
}

spec fn is_divided(history: History, at: Size) -> Bool {
  at < history.steps.size
    and history.steps[at].replaced_by() is some(booking)
    and booking < history.lines.size
    and history.lines[booking].entry.check != history.lines[at].entry.check
}

pub fn Portion.entry(self) -> read Entry { @history.lines[@line].entry }

pub fn Portion.is_first_payment(self) -> Bool { @history.steps[@at] is :first_payment(_) }

pub fn Portion.amount(self) -> Usd {
  if @side == :whole { @history.steps[@at].amount() } else { @entry().net() }
}

// A first payment has none.
pub fn Portion.reasons(self) -> List<Reason> {
  claim @is_first_payment() or result.sum(reason => reason.amount) == @amount()

  // The report's causes are told whole, or with what's returned, which cancels what was taken back.
  spec taken = @history.lines[@at].entry.net()
  claim @is_first_payment() or match @side {
    :whole => result == causes.reasons_at(@history, @at)
    :taken_back => result == [Reason { cause: :taken_back, amount: taken }]
    :returned => result.size > 0
      and result[0].cause == :returned
      and result[0].amount + taken == 0
      and result[1..] == causes.reasons_at(@history, @at)
  }

  if @is_first_payment() { return [] }
  net = @history.lines[@at].entry.net()
  match @side {
    :whole => causes.reasons_at(@history, @at)
    :taken_back => [Reason { cause: :taken_back, amount: net }]
    :returned => [Reason { cause: :returned, amount: -net }] + causes.reasons_at(@history, @at)
  }
}

// Returns them in the order of their steps, which is the report's.
pub fn of_history(history: History) -> List<Portion> {
  claim every portion in result { identical(portion.history, history) }

  // Each step is told once, either whole or as both of its sides.
  claim every at: Size {
    every side: Side { times_told(result, at, side) == times_due(history, at, side) }
  }

  // A check's portions come to just what its lines do.
  claim every number: CheckNumber {
    result.sum(portion => amount_on(portion, number))
      == history.lines.sum(line => net_on(line, number))
  } by {
    steps_tell_each_line(history, number)
  }

  standings = standings_by_check(history)
  var portions = List<Portion>()
  for at in 0..history.steps.size {
    invariant every each: Size {
      every side: Side {
        times_told(portions, each, side)
          == if each < at { times_due(history, each, side) } else { 0 }
      }
    }

    invariant every number: CheckNumber {
      portions.sum(portion => amount_on(portion, number))
        == range_list(0, at).sum(each => told_on(history, each, number))
    }

    portions.append(of_step(history, at, standings))
  }

  portions
}

fn of_step(history: History, at: Size, standings: Map<Str, Usd>) -> List<Portion> {
  from history
  require at < history.steps.size
  claim every portion in result { identical(portion.history, history) }
  claim every each: Size {
    every side: Side {
      times_told(result, each, side) == if each == at { times_due(history, at, side) } else { 0 }
    }
  }

  claim every number: CheckNumber {
    result.sum(portion => amount_on(portion, number)) == told_on(history, at, number)
  }

  step = history.steps[at]
  if step is :replacement { return [] }  // It's told with its reversal.

  check = history.lines[at].entry.check
  standing = standings[check]
  if step is :adjustment(made) and made.replacement is some(booking) {
    later = history.lines[booking].entry.check
    if later != check {
      return [
        Portion { history, at, line: at, side: :taken_back, standing },
        Portion { history, at, line: booking, side: :returned, standing: standings[later] },
      ]
    }
  }

  [Portion { history, at, line: at, side: :whole, standing }]
}

// A history has one payor and one owner, so a number is enough to name a check.
fn standings_by_check(history: History) -> Map<Str, Usd> {
  var standings = Map<Str, Usd>(), so_far: Usd = 0
  for line in history.lines {
    so_far += line.entry.net()
    standings[line.entry.check] = so_far
  }

  standings
}

spec fn times_told(portions: [Portion], at: Size, side: Side) -> Int {
  portions.count(portion => portion.at == at and portion.side == side)
}

spec fn times_due(history: History, at: Size, side: Side) -> Int {
  if at >= history.steps.size or history.steps[at] is :replacement { return 0 }
  if (side != :whole) == is_divided(history, at) { 1 } else { 0 }
}

// These amounts are in cents, and are 0 for what's on another check.
pub spec fn amount_on(portion: Portion, number: Str) -> Int {
  if portion.entry().check == number { portion.amount().units } else { 0 }
}

pub spec fn net_on(line: Line, number: Str) -> Int {
  if line.entry.check == number { line.entry.net().units } else { 0 }
}

spec fn net_at(history: History, at: Int, number: Str) -> Int {
  if 0 <= at < history.lines.size { net_on(history.lines[at], number) } else { 0 }
}

// A step tells its own line, unless that's a replacement, and the line that replaces it.
spec fn told_on(history: History, at: Int, number: Str) -> Int {
  if not (0 <= at < history.steps.size) { return 0 }
  net_at(history, at, number)
    - as_replacement(history, at, number)
    + rebooked(history, history.steps[at], number)
}

spec fn as_replacement(history: History, at: Int, number: Str) -> Int {
  if history.steps.get(at) is some(:replacement) { net_at(history, at, number) } else { 0 }
}

spec fn rebooked(history: History, step: Step, number: Str) -> Int {
  if step.replaced_by() is some(booking) { net_at(history, booking, number) } else { 0 }
}

proof fn steps_tell_each_line(history: History, number: Str) {
  claim range_list(0, history.steps.size).sum(at => told_on(history, at, number))
    == history.lines.sum(line => net_on(line, number))

  told_so_far(history, history.steps.size, number)
  replacements_are_rebooked(history, number)
}

proof fn told_so_far(history: History, end: Size, number: Str) {
  require end <= history.steps.size
  claim range_list(0, end).sum(at => told_on(history, at, number))
    == history.lines[..end].sum(line => net_on(line, number))
      - range_list(0, end).sum(at => as_replacement(history, at, number))
      + history.steps[..end].sum(step => rebooked(history, step, number))

  if end > 0 { told_so_far(history, end - 1, number) }
}

proof fn replacements_are_rebooked(history: History, number: Str) {
  claim range_list(0, history.steps.size).sum(at => as_replacement(history, at, number))
    == history.steps.sum(step => rebooked(history, step, number))

  sum_by_rows_or_columns(
    history.steps,
    range_list(0, history.steps.size),
    (step, at) => if step.replaced_by() == at { net_at(history, at, number) } else { 0 },
    step => rebooked(history, step, number),
    at => as_replacement(history, at, number),
  )
}
