// Writes an account for people to read. The amounts at the left add up to its standing, and the
// indented ones to the amount above them.
import ./accounts { Adjustment, Account }
import ./causes { Reason }
import ./checks { Entry }
import ./figures { Figures, Usd }
import ./layout { inner_row, number, row, signed }
import ./pairing { Line }
import ./portions { Portion }
import ./wording { place, workings }

pub fn of_account(account: Account) -> Text {
  var out = "{title(account)}\n"
  for at, step in account.steps {
    match step {
      :first_payment(_) => out.add(of_first_payment(account.lines[at].entry))
      :adjustment(_) =>
        out.add(of_adjustment(account, at, step.amount(), causes.reasons_at(account, at)))
      :replacement => {}  // It's told with its reversal.
    }
  }

  out + standing(account)
}

// Writes just what one check has of an account, which is at least one portion.
pub fn of_portions(portions: [Portion]) -> Text {
  account = portions[0].account
  var out = "{title(account)}\n"
  for portion in portions {
    if portion.is_first_payment() {
      out.add(of_first_payment(portion.entry()))
    } else {
      out.add(of_adjustment(account, portion.at, portion.amount(), portion.reasons()))
    }
  }

  out + row(number(portions[0].standing), "Standing after this check.")
}

pub fn title(account: Account) -> Text {
  account_id = account.id
  name = if account.well_name.is_empty() { "" } else { " ({account.well_name})" }
  "Well {account_id.well}{name}, {account_id.product}, {account_id.interest} interest, from {account_id.payor}"
}

fn of_first_payment(entry: Entry) -> Text {
  row(number(entry.net()), "First paid on {place(entry)}.") + checked_workings(entry.figures)
}

fn of_adjustment(account: Account, at: Size, amount: Usd, reasons: [Reason]) -> Text {
  :adjustment(adjustment) = account.steps[at] else panic("only an adjustment has reasons")
  entry = account.lines[at].entry
  var out = row(signed(amount), "Adjusted on {place(entry)}.")
  match entry.kind {
    :booking => {
      out.add(row("", "An added booking, which replaces nothing."))
      out.add(checked_workings(entry.figures))
    }
    :reversal => {
      out.add(row("", what_was_reversed(account.lines, at)))
      out.add(of_rebooking(account.lines, adjustment))
    }
  }

  for reason in reasons {
    words = wording.of_cause(reason.cause, adjustment.before, adjustment.after)
    out.add(inner_row(signed(reason.amount), words))
    for change in reason.details { out.add(inner_row("", "  {wording.of_change(change)}")) }
  }

  if reasons.all(reason => reason.cause is :returned) {
    out.add(row("", "None of the figures changed."))
  }

  out
}

fn checked_workings(figures: Figures) -> Text { checked_row(workings(figures), figures) }

// Writes a row about a booking, with any warning about its value under it.
fn checked_row(text: Str, figures: Figures) -> Text {
  var out = row("", text)
  if causes.corrected_value(figures) is some(due) {
    out.add(row("", wording.warning(due, figures.value)))
  }

  out
}

fn what_was_reversed(lines: [Line], at: Size) -> Text {
  amount = number(-lines[at].entry.net())
  booking = lines[at].partner else return "UNMATCHED: reverses {amount}, but cancels no booking."
  "Reverses the {amount} booked on {place(lines[booking].entry)}."
}

fn of_rebooking(lines: [Line], adjustment: Adjustment) -> Text {
  entry = lines[adjustment.replacement else return row("", "Not rebooked.")].entry
  checked_row("Rebooked as {number(entry.net())} on {place(entry)}.", entry.figures)
}

fn standing(account: Account) -> Text {
  total = number(account.standing)
  if account.steps.all(step => step is :first_payment(_)) {
    return row(total, "Current standing, never adjusted.")
  }

  parts = account.lines.filter(line => line.partner is none)
  if parts.is_empty() {
    return row(total, "Current standing: every booking has been reversed.")
  }

  var out = row(total, "Current standing, made up of:")
  for line in parts {
    what = if line.is_unmatched() { "UNMATCHED reversal" } else { "Booking" }
    out.add(inner_row(number(line.entry.net()), "{what} on {place(line.entry)}."))
    out.add(inner_row("", workings(line.entry.figures)))
  }

  out
}
