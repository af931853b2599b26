// Writes the account of one history. The amounts at the left add up to its standing, and the
// indented ones to the amount above them.
import ./causes { Reason }
import ./checks { Entry }
import ./figures { Figures, Usd }
import ./history { Adjustment, History }
import ./layout { inner_row, number, row, signed }
import ./pairing { Line }
import ./portions { Portion }
import ./wording { place, workings }

pub fn of_history(history: History) -> Text {
  var out = "{title(history)}\n"
  for at, step in history.steps {
    match step {
      :first_payment(_) => out.add(of_first_payment(history.lines[at].entry))
      :adjustment(_) =>
        out.add(of_adjustment(history, at, step.amount(), causes.reasons_at(history, at)))
      :replacement => {}  // It's told with its reversal.
    }
  }

  out + standing(history)
}

// Writes just what one check has of a history, which is at least one portion.
pub fn of_portions(portions: [Portion]) -> Text {
  history = portions[0].history
  var out = "{title(history)}\n"
  for portion in portions {
    if portion.is_first_payment() {
      out.add(of_first_payment(portion.entry()))
    } else {
      out.add(of_adjustment(history, portion.at, portion.amount(), portion.reasons()))
    }
  }

  out + row(number(portions[0].standing), "Standing after this check.")
}

pub fn title(history: History) -> Text {
  subject = history.subject
  name = if history.well_name.is_empty() { "" } else { " ({history.well_name})" }
  "Well {subject.well}{name}, {subject.product}, {subject.interest} interest, from {subject.payor}"
}

fn of_first_payment(entry: Entry) -> Text {
  row(number(entry.net()), "First paid on {place(entry)}.") + checked_workings(entry.figures)
}

fn of_adjustment(history: History, at: Size, amount: Usd, reasons: [Reason]) -> Text {
  :adjustment(adjustment) = history.steps[at] else panic("only an adjustment has reasons")
  entry = history.lines[at].entry
  var out = row(signed(amount), "Adjusted on {place(entry)}.")
  match entry.kind {
    :booking => {
      out.add(row("", "An added booking, which replaces nothing."))
      out.add(checked_workings(entry.figures))
    }
    :reversal => {
      out.add(row("", what_was_reversed(history.lines, at)))
      out.add(of_rebooking(history.lines, adjustment))
    }
  }

  for reason in reasons {
    words = wording.of_cause(reason.cause, adjustment.before, adjustment.after)
    out.add(inner_row(signed(reason.amount), words))
    for change in reason.details { out.add(inner_row("", "  {wording.of_change(change)}")) }
  }

  if reasons.all(reason => reason.cause is :returned) {
    out.add(row("", "None of the figures changed."))
  }

  out
}

fn checked_workings(figures: Figures) -> Text { checked_row(workings(figures), figures) }

// Writes a row about a booking, with any warning about its value under it.
fn checked_row(text: Str, figures: Figures) -> Text {
  var out = row("", text)
  if causes.corrected_value(figures) is some(due) {
    out.add(row("", wording.warning(due, figures.value)))
  }

  out
}

fn what_was_reversed(lines: [Line], at: Size) -> Text {
  amount = number(-lines[at].entry.net())
  booking = lines[at].partner else return "UNMATCHED: reverses {amount}, but cancels no booking."
  "Reverses the {amount} booked on {place(lines[booking].entry)}."
}

fn of_rebooking(lines: [Line], adjustment: Adjustment) -> Text {
  entry = lines[adjustment.replacement else return row("", "Not rebooked.")].entry
  checked_row("Rebooked as {number(entry.net())} on {place(entry)}.", entry.figures)
}

fn standing(history: History) -> Text {
  total = number(history.standing)
  if history.steps.all(step => step is :first_payment(_)) {
    return row(total, "Current standing, never adjusted.")
  }

  parts = history.lines.filter(line => line.partner is none)
  if parts.is_empty() {
    return row(total, "Current standing: every booking has been reversed.")
  }

  var out = row(total, "Current standing, made up of:")
  for line in parts {
    what = if line.is_unmatched() { "UNMATCHED reversal" } else { "Booking" }
    out.add(inner_row(number(line.entry.net()), "{what} on {place(line.entry)}."))
    out.add(inner_row("", workings(line.entry.figures)))
  }

  out
}
