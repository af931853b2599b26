// Divides an account's first payments and adjustments among the checks that carried their money.
import ./accounts { Account, Step }
import ./causes { Reason }
import ./checks { CheckNumber, Entry }
import ./figures { Usd }
import ./pairing { Line }

// An adjustment whose replacement is on a later check has a portion on each of the two.
pub type Side = whole | taken_back | returned

// What one check has of one step.
pub type Portion {
  pub readonly account: read Account,
  pub readonly at: Size,    // the step
  pub readonly line: Size,  // the step's own line, or for what's returned its replacement
  pub readonly side: Side,
  pub readonly standing: Usd,  // of the account, after that line's whole check
}
  claim is_side_of(@account, @at, @line, @side)

spec fn is_side_of(account: Account, at: Size, line: Size, side: Side) -> Bool {
  at < account.steps.size
    and line < account.lines.size
    and account.steps[at] is not :replacement
    and (side != :whole) == is_divided(account, at)
    and if side == :returned { account.steps[at].replaced_by() == line } else { line == at }
}

spec fn is_divided(account: Account, at: Size) -> Bool {
  at < account.steps.size
    and account.steps[at].replaced_by() is some(booking)
    and booking < account.lines.size
    and account.lines[booking].entry.check != account.lines[at].entry.check
}

pub fn Portion.entry(self) -> read Entry { @account.lines[@line].entry }

pub fn Portion.is_first_payment(self) -> Bool { @account.steps[@at] is :first_payment(_) }

pub fn Portion.amount(self) -> Usd {
  if @side == :whole { @account.steps[@at].amount() } else { @entry().net() }
}

// A first payment has none.
pub fn Portion.reasons(self) -> List<Reason> {
  claim @is_first_payment() or result.sum(reason => reason.amount) == @amount()

  // The report's causes are told whole, or with what's returned, which cancels what was taken back.
  spec taken = @account.lines[@at].entry.net()
  claim @is_first_payment() or match @side {
    :whole => result == causes.reasons_at(@account, @at)
    :taken_back => result == [Reason { cause: :taken_back, amount: taken }]
    :returned => result.size > 0
      and result[0].cause == :returned
      and result[0].amount + taken == 0
      and result[1..] == causes.reasons_at(@account, @at)
  }

  if @is_first_payment() { return [] }
  net = @account.lines[@at].entry.net()
  match @side {
    :whole => causes.reasons_at(@account, @at)
    :taken_back => [Reason { cause: :taken_back, amount: net }]
    :returned => [Reason { cause: :returned, amount: -net }] + causes.reasons_at(@account, @at)
  }
}

// Returns them in the order of their steps, which is the report's.
pub fn of_account(account: Account) -> List<Portion> {
  claim every portion in result { identical(portion.account, account) }

  // Each step is told once, either whole or as both of its sides.
  claim every at: Size {
    every side: Side { times_told(result, at, side) == times_due(account, at, side) }
  }

  // A check's portions come to just what its lines do.
  claim every number: CheckNumber {
    result.sum(portion => amount_on(portion, number))
      == account.lines.sum(line => net_on(line, number))
  } by {
    steps_tell_each_line(account, number)
  }

  standings = standings_by_check(account)
  var portions = List<Portion>()
  for at in 0..account.steps.size {
    invariant every each: Size {
      every side: Side {
        times_told(portions, each, side)
          == if each < at { times_due(account, each, side) } else { 0 }
      }
    }

    invariant every number: CheckNumber {
      portions.sum(portion => amount_on(portion, number))
        == range_list(0, at).sum(each => told_on(account, each, number))
    }

    portions.append(of_step(account, at, standings))
  }

  portions
}

fn of_step(account: Account, at: Size, standings: Map<Str, Usd>) -> List<Portion> {
  from account
  require at < account.steps.size
  claim every portion in result { identical(portion.account, account) }
  claim every each: Size {
    every side: Side {
      times_told(result, each, side) == if each == at { times_due(account, at, side) } else { 0 }
    }
  }

  claim every number: CheckNumber {
    result.sum(portion => amount_on(portion, number)) == told_on(account, at, number)
  }

  step = account.steps[at]
  if step is :replacement { return [] }  // It's told with its reversal.

  check = account.lines[at].entry.check
  standing = standings[check]
  if step is :adjustment(made) and made.replacement is some(booking) {
    later = account.lines[booking].entry.check
    if later != check {
      return [
        Portion { account, at, line: at, side: :taken_back, standing },
        Portion { account, at, line: booking, side: :returned, standing: standings[later] },
      ]
    }
  }

  [Portion { account, at, line: at, side: :whole, standing }]
}

// An account has one payor and one owner, so a number is enough to name a check.
fn standings_by_check(account: Account) -> Map<Str, Usd> {
  var standings = Map<Str, Usd>(), so_far: Usd = 0
  for line in account.lines {
    so_far += line.entry.net()
    standings[line.entry.check] = so_far
  }

  standings
}

spec fn times_told(portions: [Portion], at: Size, side: Side) -> Int {
  portions.count(portion => portion.at == at and portion.side == side)
}

spec fn times_due(account: Account, at: Size, side: Side) -> Int {
  if at >= account.steps.size or account.steps[at] is :replacement { return 0 }
  if (side != :whole) == is_divided(account, at) { 1 } else { 0 }
}

// These amounts are in cents, and are 0 for what's on another check.
pub spec fn amount_on(portion: Portion, number: Str) -> Int {
  if portion.entry().check == number { portion.amount().units } else { 0 }
}

pub spec fn net_on(line: Line, number: Str) -> Int {
  if line.entry.check == number { line.entry.net().units } else { 0 }
}

spec fn net_at(account: Account, at: Int, number: Str) -> Int {
  if 0 <= at < account.lines.size { net_on(account.lines[at], number) } else { 0 }
}

// A step tells its own line, unless that's a replacement, and the line that replaces it.
spec fn told_on(account: Account, at: Int, number: Str) -> Int {
  if not (0 <= at < account.steps.size) { return 0 }
  net_at(account, at, number)
    - as_replacement(account, at, number)
    + rebooked(account, account.steps[at], number)
}

spec fn as_replacement(account: Account, at: Int, number: Str) -> Int {
  if account.steps.get(at) is some(:replacement) { net_at(account, at, number) } else { 0 }
}

spec fn rebooked(account: Account, step: Step, number: Str) -> Int {
  if step.replaced_by() is some(booking) { net_at(account, booking, number) } else { 0 }
}

proof fn steps_tell_each_line(account: Account, number: Str) {
  claim range_list(0, account.steps.size).sum(at => told_on(account, at, number))
    == account.lines.sum(line => net_on(line, number))

  told_so_far(account, account.steps.size, number)
  replacements_are_rebooked(account, number)
}

proof fn told_so_far(account: Account, end: Size, number: Str) {
  require end <= account.steps.size
  claim range_list(0, end).sum(at => told_on(account, at, number))
    == account.lines[..end].sum(line => net_on(line, number))
      - range_list(0, end).sum(at => as_replacement(account, at, number))
      + account.steps[..end].sum(step => rebooked(account, step, number))

  if end > 0 { told_so_far(account, end - 1, number) }
}

proof fn replacements_are_rebooked(account: Account, number: Str) {
  claim range_list(0, account.steps.size).sum(at => as_replacement(account, at, number))
    == account.steps.sum(step => rebooked(account, step, number))

  sum_by_rows_or_columns(
    account.steps,
    range_list(0, account.steps.size),
    (step, at) => if step.replaced_by() == at { net_at(account, at, number) } else { 0 },
    step => rebooked(account, step, number),
    at => as_replacement(account, at, number),
  )
}
