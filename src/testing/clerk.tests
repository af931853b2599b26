// Works out the whole report, or a check's explanation, the slow way, from the rules in NOTES.md.
// It mustn't call the program's code, or a slip there would be made here too. It leaves the spacing
// to sample/report.out.
import ./printout { amounts_before }
import ./statements { Item, Money, Statement, multiply }

// A well line, with what's needed of its check.
data Posting { payor: Text, check: Text, place: Text, item: Item }

fn Posting.subject(self) -> (Text, Text, Text, Text, Text) {
  (@item.month, @item.well, @item.product, @item.interest, @payor)
}

// One subject's postings. For each reversal, the booking that it cancels and its replacement.
data Story {
  postings: List<Posting>,
  well_name: Text?,
  cancels: Map<Int, Int> = Map(),
  rebooked: Map<Int, Int> = Map(),
}

fn Story.item(self, at: Int) -> Item { @postings[at].item }

fn Story.is_unmatched(self, at: Int) -> Bool { @item(at).is_reversal and not @cancels.has(at) }

// Returns the earlier reversals with the same figures as this one, if it's unmatched.
fn Story.twins_of(self, at: Int) -> List<Int> {
  if not @is_unmatched(at) { return [] }
  @positions()[..at].filter(each => is_same(@item(each), @item(at)))
}

fn Story.is_canceled(self, at: Int) -> Bool { @cancels.values().has(at) }

fn Story.is_replacement(self, at: Int) -> Bool { @rebooked.values().has(at) }

fn Story.positions(self) -> List<Int> { List.filled_by(@postings.size, at => Int(at)) }

fn changed_charges(before: Item, after: Item) -> List<Text> {
  var lines = List<Text>()
  for is_tax in [true, false] {
    for name in statements.charge_names {
      (from, to) = (before.withheld_as(is_tax, name), after.withheld_as(is_tax, name))
      kind = if is_tax { "tax" } else { "deduction" }
      if from != to { lines.push("{name} {kind} {movement(from, to)}") }
    }
  }

  lines
}

fn is_same(a: Item, b: Item) -> Bool {
  (a.is_reversal, a.volume, a.price, a.share, a.value)
      == (b.is_reversal, b.volume, b.price, b.share, b.value)
    and changed_charges(a, b).is_empty()
}

// Lower is closer.
fn distance(reversal: Item, booking: Item) -> (Bool, Bool, Bool) {
  (
    -reversal.volume != booking.volume,
    reversal.price != booking.price,
    -reversal.total_withheld() != booking.total_withheld(),
  )
}

// Tries every pair, and takes the closest until none is left. The first of a tie wins.
fn Story.rebook(edit self, reversals: [Int], bookings: [Int], needs_same_share: Bool) {
  loop {
    var pairs = List<(Int, Int)>()
    for booking in bookings.filter(at => not @is_replacement(at)) {
      for reversal in reversals.filter(at => not @rebooked.has(at)) {
        is_same_share = @item(reversal).share == @item(booking).share
        if is_same_share or not needs_same_share { pairs.push((reversal, booking)) }
      }
    }

    (reversal, booking) = pairs.min_by(pair => distance(@item(pair.0), @item(pair.1))) else return
    @rebooked[reversal] = booking
  }
}

// Takes all of the owner's postings, and one for the well.
fn name_of_well(all: [Posting], own: Posting) -> Text? {
  named = all.filter(
    each => each.item.well == own.item.well
      and each.payor == own.payor
      and each.item.well_name != ""
  )
  (named.last_where(each => not each.item.is_reversal) else named.last())?.item.well_name
}

// Takes all of the owner's postings.
fn Story.new(all: [Posting], subject: (Text, Text, Text, Text, Text)) -> Story {
  postings = all.filter(each => each.subject() == subject)
  var story = Story { postings, well_name: name_of_well(all, postings[0]) }
  var rounds = List<List<Int>>()
  for at, posting in postings {
    canceled = story.positions()[..at].first_where(
      each => not story.is_canceled(each) and is_same(story.item(each).turned(), posting.item)
    )
    if posting.item.is_reversal and canceled is some(booking) { story.cancels[at] = booking }

    is_same_round = rounds.last() is some(round)
      and postings[at - 1].check == posting.check
      and not round.any(each => story.cancels.get(at) == each)
    if is_same_round { rounds[rounds.size - 1].push(at) } else { rounds.push([at]) }
  }

  var earlier = List<Int>(), repeats = List<Int>()
  for round in rounds {
    bookings = round.filter(at => not story.item(at).is_reversal)
    own = round.filter(at => story.cancels.has(at))
      + round.filter(at => story.is_unmatched(at) and story.twins_of(at).is_empty())
    repeats.append(round.filter(at => not story.twins_of(at).is_empty()))
    for needs_same_share in [true, false] {
      story.rebook(own, bookings, needs_same_share)
      story.rebook(earlier, bookings, needs_same_share)
      story.rebook(repeats, bookings, needs_same_share)
    }

    earlier.append(own)
  }

  story
}

fn shown<D: Decimal>(number: D) -> Text { number.text().with_commas() }

fn with_sign(amount: Money) -> Text {
  (if amount > 0 { "+" } else { "" }) + shown(amount)
}

fn movement<D: Decimal>(from: D, to: D) -> Text {
  match (to.units - from.units).sign() {
    1 => "rose from {shown(from)} to {shown(to)}."
    -1 => "fell from {shown(from)} to {shown(to)}."
    else => "stayed at {shown(from)}."
  }
}

fn causes(before: Item, after: Item) -> List<Text> {
  var lines = List<Text>(), so_far = multiply(before.volume, before.price, before.share)
  var unexplained = after.value - before.value
  for (name, moved, worth) in [
    (
      "Volume",
      movement(before.volume, after.volume),
      multiply(after.volume, before.price, before.share),
    ),
    (
      "Price",
      movement(before.price, after.price),
      multiply(after.volume, after.price, before.share),
    ),
    (
      "Share",
      movement(before.share, after.share),
      multiply(after.volume, after.price, after.share),
    ),
  ] {
    if not moved.starts_with("stayed") { lines.push("{with_sign(worth - so_far)} {name} {moved}") }
    unexplained -= worth - so_far
    so_far = worth
  }

  charges = changed_charges(before, after)
  if not charges.is_empty() {
    (from, to) = (before.total_withheld(), after.total_withheld())
    lines.append(["{with_sign(from - to)} Taxes and deductions {movement(from, to)}"] + charges)
  }

  if unexplained.abs() >= 0.03 {
    lines.push(
      "{with_sign(unexplained)} The payor's arithmetic: a stated value isn't volume x price x share."
    )
  } else if unexplained != 0 {
    lines.push("{with_sign(unexplained)} Rounding.")
  }

  if lines.is_empty() { ["None of the figures changed."] } else { lines }
}

fn nothing_like(item: Item) -> Item { Item { ..item, volume: 0, value: 0, withheld: [] } }

fn has_only_charges(item: Item) -> Bool { item.volume == 0 and item.value == 0 }

fn workings(item: Item) -> Text {
  "Volume {shown(item.volume)}, price {shown(item.price)}, share {item.share}: "
    + "{shown(item.value)} less {shown(item.total_withheld())} withheld."
}

pub fn warnings(item: Item) -> List<Text> {
  due = multiply(item.volume, item.price, item.share)
  if due - 0.02 <= item.value <= due + 0.02 { return [] }
  ["WARNING: volume x price x share is {shown(due)}, not {shown(item.value)}."]
}

fn Story.is_first_payment(self, at: Int) -> Bool {
  Posting { check, item, .. } = @postings[at]
  if item.is_reversal or @is_replacement(at) { return false }
  if has_only_charges(item) and item.net() != 0 { return false }
  check == @postings[0].check
}

fn Story.tell_booking(self, at: Int) -> List<Text> {
  Posting { place, item, .. } = @postings[at]
  if @is_replacement(at) { return [] }
  if @is_first_payment(at) {
    return ["{shown(item.net())} First paid on {place}.", workings(item)] + warnings(item)
  }

  why: List<Text> = if has_only_charges(item) {
    causes(nothing_like(item), item)
  } else {
    ["{with_sign(item.net())} The booking was added."]
  }

  [
    "{with_sign(item.net())} Adjusted on {place}.",
    "An added booking, which replaces nothing.",
    workings(item),
  ]
    + warnings(item)
    + why
}

// Returns the lines that stand between a reversal's amount and its causes.
fn Story.tell_pairing(self, at: Int) -> List<Text> {
  reversed = if @cancels.get(at) is some(canceled) {
    "Reverses the {shown(@item(canceled).net())} booked on {@postings[canceled].place}."
  } else {
    "UNMATCHED: reverses {shown(-@item(at).net())}, but cancels no booking."
  }

  Posting { place, item, .. } = @postings[@rebooked.get(at) else return [reversed, "Not rebooked."]]
  [reversed, "Rebooked as {shown(item.net())} on {place}."] + warnings(item)
}

fn Story.tell_reversal(self, at: Int) -> List<Text> {
  before = @item(at).turned()
  after = if @rebooked.get(at) is some(booking) { @item(booking) } else { nothing_like(before) }
  amount = with_sign(after.net() - before.net())
  lines = ["{amount} Adjusted on {@postings[at].place}."] + @tell_pairing(at)
  if @rebooked.has(at) {
    lines + causes(before, after)
  } else if @is_unmatched(at) {
    lines + ["{amount} The unmatched reversal itself."]
  } else if has_only_charges(before) {
    lines + causes(before, after)
  } else {
    lines + ["{amount} The booking was withdrawn."]
  }
}

fn Story.tell_standing(self) -> List<Text> {
  opening = "{shown(total(@postings))} Current standing"
  if @positions().all(at => @is_first_payment(at)) { return ["{opening}, never adjusted."] }

  var parts = List<Text>()
  for at, Posting { place, item, .. } in @postings {
    if @cancels.has(at) or @is_canceled(at) { continue }
    what = if item.is_reversal { "UNMATCHED reversal" } else { "Booking" }
    parts.append(["{shown(item.net())} {what} on {place}.", workings(item)])
  }

  if parts.is_empty() { return ["{opening}: every booking has been reversed."] }
  ["{opening}, made up of:"] + parts
}

fn Story.title(self) -> Text {
  (_, well, product, interest, payor) = @postings[0].subject()
  name = if @well_name is some(latest) { " ({latest})" } else { "" }
  "Well {well}{name}, {product}, {interest} interest, from {payor}"
}

fn Story.tell(self) -> List<Text> {
  steps = @positions()
    .flat_map(at => if @item(at).is_reversal { @tell_reversal(at) } else { @tell_booking(at) })
  [@title()] + steps + @tell_standing()
}

fn Story.tell_unmatched(self, at: Int) -> List<Text> {
  Posting { place, item, .. } = @postings[at]
  earlier = @positions()[..at]
  twins = @twins_of(at)
  why = if twins.last_where(each => @cancels.has(each)) is some(twin) {
    "Its booking was already reversed on {@postings[twin].place}."
  } else if twins.first() is some(twin) {
    "It has the same figures as the unmatched reversal on {@postings[twin].place}."
  } else if earlier.all(each => @item(each).is_reversal) {
    "The files have no earlier booking for that month, well, product, interest and payor."
  } else {
    "No earlier booking for that month, well, product, interest and payor has the same figures."
  }

  ["{shown(item.net())} Production month {item.month}, on {place}.", "{@title()}.", why]
}

fn total(postings: [Posting]) -> Money { postings.sum(posting => posting.item.net()) }

fn postings_of(checks: [Statement]) -> List<Posting> {
  var postings = List<Posting>()
  for check in checks {
    for at, item in check.items {
      place = "check {check.number} ({check.date}) item {at + 1}"
      postings.push(Posting { payor: check.payor, check: check.number, place, item })
    }
  }

  postings
}

// Takes the well if the list is only of its reversals.
fn with_heading(unmatched: [List<Text>], well: Text? = none) -> List<Text> {
  heading = match unmatched.size {
    0 if well is not none => "There are no unmatched reversals for this well."
    0 => "There are no unmatched reversals."
    1 => "1 unmatched reversal"
    else => "{unmatched.size} unmatched reversals"
  }

  [heading] + unmatched.flat_map(lines => lines)
}

fn in_usual_order(checks: [Statement]) -> List<Statement> {
  checks.sorted_by(check => (check.date, check.payor, check.number.pad_start(10)))
}

fn for_well(postings: [Posting], well: Text?) -> List<Posting> {
  postings.filter(each => well is none or well == each.item.well)
}

fn is_kept(check: Statement, well: Text?) -> Bool {
  well is none or check.items.any(item => well == item.well)
}

fn tell_checks(checks: [Statement], well: Text?) -> List<Text> {
  is_mixed = for_well(postings_of(checks), well).size < postings_of(checks).size
  var lines: List<Text> = ["Date Payor Check Amount" + if is_mixed { " This well" } else { "" }]
  for check in checks {
    part = if is_mixed { " {shown(total(for_well(postings_of([check]), well)))}" } else { "" }
    lines.push("{check.date} {check.payor} {check.number} {shown(check.amount())}{part}")
  }

  lines
}

fn tell_owner(checks: [Statement], well: Text?) -> List<Text> {
  postings = for_well(postings_of(checks), well)
  var unmatched = List<List<Text>>(), accounts = List<Text>(), by_month = List<Text>()
  for month in Set.of(postings.map(each => each.item.month)).keys().sorted() {
    in_month = postings.filter(each => each.item.month == month)
    accounts.push("Production month {month} stands at {shown(total(in_month))}")
    by_month.push("{month} {shown(total(in_month))}")
    for subject in Set.of(in_month.map(each => each.subject())).keys().sorted() {
      story = Story.new(postings, subject)
      accounts.append(story.tell())
      for at in story.positions() {
        if story.is_unmatched(at) { unmatched.push(story.tell_unmatched(at)) }
      }
    }
  }

  all = "Total {shown(total(postings))}"
  scope = if well is some(number) { " from well {number} only" } else { "" }
  ["Royalties of owner {checks[0].owner}{scope}"]
    + with_heading(unmatched, well)
    + accounts
    + ["Totals by production month", "Month Standing"]
    + by_month
    + [all]
    + ["Totals by check"]
    + tell_checks(checks, well)
    + [all]
}

// Returns the report's lines, as `without_spacing` leaves them.
pub fn report(checks: [Statement], well: Text? = none) -> List<Text> {
  in_order = in_usual_order(checks).filter(check => is_kept(check, well))
  owners = Set.of(in_order.map(check => check.owner)).keys().sorted()
  owners.flat_map(owner => tell_owner(in_order.filter(check => check.owner == owner), well))
}

// Returns what the explanation of the check with this number tells of a posting.
fn Story.tell_on(self, number: Str, at: Int) -> List<Text> {
  is_here = @postings[at].check == number
  if not @item(at).is_reversal {
    return if is_here { @tell_booking(at) } else { [] }
  }

  told = @tell_reversal(at)
  booking = @rebooked.get(at) else at
  is_rebooked_here = @postings[booking].check == number
  if is_here and is_rebooked_here { return told }

  net = @item(at).net()
  adjusted = "Adjusted on {@postings[at].place}."
  paired = @tell_pairing(at)
  if is_here {
    ["{with_sign(net)} {adjusted}"] + paired + ["{with_sign(net)} Taken back until a later check."]
  } else if is_rebooked_here {
    ["{with_sign(@item(booking).net())} {adjusted}"]
      + paired
      + ["{with_sign(-net)} Returned from an earlier check."]
      + told[1 + paired.size..]
  } else {
    []
  }
}

// Each line of a summary, with the words that follow each amount that it totals.
pub const summary_lines: List<(Text, Text)> = [
  ("First payments", "First paid "),
  ("Volume changes", "Volume "),
  ("Price changes", "Price "),
  ("Share changes", "Share "),
  ("Tax and deduction changes", "Taxes and deductions "),
  ("Rounding", "Rounding."),
  ("The payor's arithmetic", "The payor's arithmetic:"),
  ("Withdrawn bookings", "The booking was withdrawn."),
  ("Added bookings", "The booking was added."),
  ("Unmatched reversals not rebooked", "The unmatched reversal itself."),
  ("Taken back until a later check", "Taken back until a later check."),
  ("Returned from an earlier check", "Returned from an earlier check."),
  ("Other wells", "Other wells."),
]

fn summarize(accounts: [Text]) -> List<Text> {
  var lines = List<Text>()
  for (title, words) in summary_lines {
    amounts = amounts_before(words, accounts)
    has_no_sign = title == "First payments" or title == "Other wells"
    sum = if has_no_sign { shown(amounts.sum()) } else { with_sign(amounts.sum()) }
    if not amounts.is_empty() { lines.push("{sum} {title}") }
  }

  lines
}

// Takes all of one owner's checks, and the position of the one to explain.
fn explain(checks: [Statement], position: Size, well: Text?) -> List<Text> {
  check = checks[position]
  (all, so_far, own) =
    (postings_of(checks), postings_of(checks[..position + 1]), postings_of([check]))
  var unmatched = List<List<Text>>(), accounts = List<Text>()
  for month in Set.of(own.map(each => each.item.month)).keys().sorted() {
    in_month = own.filter(each => each.item.month == month)
    accounts.push("Production month {month} has {shown(total(in_month))} on this check")
    for subject in Set.of(in_month.map(each => each.subject())).keys().sorted() {
      story = Story.new(all, subject)
      for at in story.positions() {
        if story.is_unmatched(at) and story.postings[at].check == check.number {
          unmatched.push(story.tell_unmatched(at))
        }
      }

      if for_well(story.postings, well).is_empty() { continue }
      accounts.push(story.title())
      for at in story.positions() { accounts.append(story.tell_on(check.number, at)) }
      standing = total(so_far.filter(each => each.subject() == subject))
      accounts.push("{shown(standing)} Standing after this check.")
    }

    kept = for_well(in_month, well)
    if kept.size < in_month.size {
      accounts.push("{shown(total(in_month) - total(kept))} Other wells.")
    }
  }

  title = "Check {check.number} ({check.date}) from {check.payor} to owner {check.owner}"
  [title]
    + summarize(accounts)
    + ["{shown(check.amount())} Amount of the check"]
    + with_heading(unmatched)
    + accounts
}

// Returns the lines of the chosen checks' explanations, as `without_spacing` leaves them.
pub fn explanations(
  checks: [Statement],
  is_chosen: fn(Statement) -> Bool,
  well: Text? = none,
) -> List<Text> {
  var lines = List<Text>()
  for owner in Set.of(checks.map(check => check.owner)).keys().sorted() {
    own = in_usual_order(checks.filter(check => check.owner == owner))
    for position, check in own {
      if is_chosen(check) and is_kept(check, well) { lines.append(explain(own, position, well)) }
    }
  }

  lines
}
