// Writes the account of one history. The amounts at the left add up to its standing, and the
// indented ones to the amount above them.
import ./figures { Figures }
import ./history { Adjustment, History }
import ./pairing { Line }
import ./wording { number, place, signed, workings }

pub fn of_history(history: History) -> Text {
  var out = "{title(history)}\n"
  for at, step in history.steps {
    match step {
      :first_payment(figures) => {
        out.add(row(number(step.amount()), "First paid on {place(history.lines[at].entry)}."))
        out.add(checked_workings(figures))
      }
      :adjustment(adjustment) => out.add(of_adjustment(history, at, adjustment))
      :replacement => {}  // It's told with its reversal.
    }
  }

  out + standing(history)
}

pub fn title(history: History) -> Text {
  subject = history.subject
  name = if history.well_name.is_empty() { "" } else { " ({history.well_name})" }
  "Well {subject.well}{name}, {subject.product}, {subject.interest} interest, from {subject.payor}"
}

fn of_adjustment(history: History, at: Size, adjustment: Adjustment) -> Text {
  entry = history.lines[at].entry
  var out = row(signed(adjustment.amount()), "Adjusted on {place(entry)}.")
  match entry.kind {
    :booking => {
      out.add(row("", "An added booking, which replaces nothing."))
      out.add(checked_workings(entry.figures))
    }
    :reversal => {
      out.add(row("", what_was_reversed(history.lines, at)))
      out.add(row("", what_was_rebooked(history.lines, adjustment)))
    }
  }

  reasons = wording.reasons_at(history, at)
  if reasons.is_empty() { out.add(row("", "None of the figures changed.")) }
  for reason in reasons {
    out.add(inner_row(signed(reason.amount), reason.cause.words()))
    for change in reason.details { out.add(inner_row("", "  {wording.of_change(change)}")) }
  }

  out
}

fn checked_workings(figures: Figures) -> Text {
  var out = row("", workings(figures))
  if wording.warning(figures) is some(warning) { out.add(row("", warning)) }
  out
}

fn what_was_reversed(lines: [Line], at: Size) -> Text {
  amount = number(-lines[at].entry.net())
  booking = lines[at].partner else return "UNMATCHED: reverses {amount}, but cancels no booking."
  "Reverses the {amount} booked on {place(lines[booking].entry)}."
}

fn what_was_rebooked(lines: [Line], adjustment: Adjustment) -> Text {
  entry = lines[adjustment.replacement else return "Not rebooked."].entry
  "Rebooked as {number(entry.net())} on {place(entry)}."
}

fn standing(history: History) -> Text {
  total = number(history.standing)
  if history.steps.all(step => step is :first_payment(_)) {
    return row(total, "Current standing, never adjusted.")
  }

  parts = history.lines.filter(line => line.partner is none)
  if parts.is_empty() {
    return row(total, "Current standing: every booking has been reversed.")
  }

  var out = row(total, "Current standing, made up of:")
  for line in parts {
    what = if line.is_unmatched() { "UNMATCHED reversal" } else { "Booking" }
    out.add(inner_row(number(line.entry.net()), "{what} on {place(line.entry)}."))
    out.add(inner_row("", workings(line.entry.figures)))
  }

  out
}

pub fn row(amount: Str, text: Str) -> Text { "{amount.pad_start(13)}  {text}\n" }

fn inner_row(amount: Str, text: Str) -> Text { "{amount.pad_start(25)}  {text}\n" }
