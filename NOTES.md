# Notes

## Open questions
None.

## Rules that must always hold
1. A booking is never reversed twice.
2. A reversal cancels only an earlier booking that it mirrors exactly, for the same owner, payor,
   well, product, interest and production month. If there's one left to cancel, it does.
3. A reversal that cancels nothing stays in plain sight, and its money still counts.
4. The named causes of an adjustment add up to it, to the cent, and nothing is blamed that didn't
   change. That holds between a reversal and the replacement that was chosen, which may not be the one
   that the payor meant. A withdrawn or added booking is never put down to volume, price or share.
5. A month's first payment and its adjustments add up to where it stands now.
6. The totals by production month equal the totals by check, in a well's report too.
7. No check is counted in part, or twice, however its number is padded. A damaged file, such as one
   whose count of checks is wrong, gives an error and never a report. But the loss of checks with no
   `H` line above them, or of a whole counted group or file, can't be noticed. Nor can a check that comes
   again under another spelling of its payor.
8. In the explanation of a check, the summary adds up to the check's amount, to the cent, and so do the
   months.
9. Over the explanations of all of an owner's checks, each cause comes to just what it does in the full
   report, and what's taken back and what's returned cancel out. Under `--well`, that holds between the
   well's explanations and the well's report.
10. An unmatched reversal is always listed in its own check's explanation.
11. Each of a well's accounts reads the same with `--well` as without it.

## Other rules
- An identical copy of a check counts once, with a notice on standard error. A second check with the
  same payor, owner and number but other details is refused.
- Checks go by date, and on one day by payor and number, with shorter numbers first. "Earlier" means on
  an earlier check, or higher up on the same one.
- Of several identical bookings, a reversal cancels the oldest. One that's a cent off stays unmatched.
- A `B` line with negative figures is a booking, and cancels nothing.
- A check number is compared, ordered and printed without its leading zeros, or any blanks among them.
  So `01001` is `1001`, `0A12` is `A12` and `000` is `0`.
- Other codes and names are compared as written, so owner `070412` isn't `70412`, and a new operator's
  reversal of the old operator's booking is unmatched.
- A well's name is the one on the owner's latest booking for that well and payor that has one, whatever its
  month, product or interest, and even if it was reversed. If none has, it's the latest reversal's that does.
- Taxes and deductions are compared by kind and name. Their order, lines of 0.00 and splitting one over
  several lines don't matter.
- A replacement is on its reversal's check, above or below it, or else on a later one. Each check's
  bookings are given out in turn, without looking at later checks.
- Where a check reverses one of its own bookings, the lines from that reversal on count as a later
  check when replacements are chosen. So two corrections on one check form a chain.
- A booking goes to a reversal with its own share if one is waiting, and only otherwise to another.
  Either way, the check's own reversals come first, then older ones, and last any that repeat an
  earlier reversal.
- After that, the same volume counts for most, then the same price, and then the same total withheld.
  Ties go to the oldest, except that on one check a matched reversal comes before an unmatched one.
- A volume change is valued at the old price and share, a price change at the new volume and old share,
  and a share change at the new volume and price. Half a cent rounds away from zero.
- Taxes count as deductions, even where a tax only moved because the value did.
- What stated values leave unexplained is called rounding up to two cents, and the payor's arithmetic
  above that. Either has a line of its own, which counts toward the adjustment like the other causes.
- A booking that's reversed and not rebooked "was withdrawn". One that comes after the account's first
  check and replaces nothing "was added". Either is the one cause, for the whole net. But a line whose
  volume and value are both 0.00 is explained by its taxes and deductions.
- An account's first check is the first with any line for it, even one that's only a deduction. So a
  payment on a later check than that "was added".
- A value's warning stays even if its booking is later reversed. It isn't repeated under the current
  standing, and reversals get none. A replacement's is under its "Rebooked as" line wherever that's
  printed, so the explanation of the reversal's check has it too.
- An unmatched reversal with a replacement is explained from its own figures. Without one, it's its own
  cause. Either way it counts, so a month whose first payment isn't in the files stands at only what
  the files paid for it.
- An unmatched reversal is a repeat if any earlier reversal in its account, matched or not, has the same
  figures. It names the latest of those that canceled a booking, or if none did, the first of them.
- A check may be for nothing or for less than nothing, and prices may be below zero.
- An `H` line may count 0 checks. A file with no checks at all is refused even so, since its transfer
  probably failed.
- `--owner`, `--well`, `--check` and `--date` only choose what's printed. Every file is still read whole,
  and reversals and replacements are paired from all of the owner's checks, later ones too.
- If one option is given twice, the last counts, as in most commands.
- The number after `--check` is read as one in a file is, so blanks around it don't matter. A blank one
  matches no check, not even check `0`.
- Explanations go by owner, and then in the order of checks. Each tells its first payments and
  adjustments in the report's order and words, so a well has its latest name even on an older check.
- A summary has a line for each kind of amount that's told under the check's months, even if that kind
  comes to 0.00, and for no other kind.
- "Standing after this check" counts that check and those before it, and not a later one of the same day.
- A reversal and its replacement on different checks are told on both, even if the checks are of one day
  or the reversal is unmatched. The reversal's check has its net, as taken back. The replacement's has
  its own net, as that money returned and then the adjustment's causes.
- Under `--well`, a check or a month is kept if it has a line for the well, even if those come to 0.00.
- A well's report lists only that well's unmatched reversals, and says so if it has none.
- In a well's report, the totals by check add up the well's part of each. If any of an owner's listed
  checks has another well's line, that part gets its own column, "This well", beside the check's amount.
- Under `--well`, an explanation keeps the check's amount, and all of its months with their totals. Other
  wells' money is one kind of amount, "Other wells", last in the summary and in each month that has their
  lines. Their unmatched reversals on that check are still listed.
