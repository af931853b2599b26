# Notes

## Open questions
- **Which layout do the detail files have?** SPEC.md says only that they're fixed-width, with each
  well's line followed by its tax and deduction lines. So the layout is our own, and README.md gives
  it. A payor's file has to be converted to it.
- **What explains a stated value that isn't volume × price × share?** None of SPEC.md's four causes
  does, and putting the difference under one of them would blame something that may not have changed.
  So it's named on a line of its own, which counts toward the adjustment like the other causes.
- **Should a reversal that's a cent off its booking still cancel it?** We say no. It stays unmatched,
  so that somebody looks at it.
- **Do payors reuse check numbers?** We assume not for one owner. A second check with the same payor,
  owner and number is refused unless it's identical, since it may be a corrected copy. But a check that
  comes again as `01001` in place of `1001` counts twice. Should leading zeros be ignored?
- **Should a file end with a count of its checks?** Ours doesn't, so a file that's cut off between two
  checks looks whole, and gives a report without the rest. That's short of rule 7, but mending it
  would change the layout. A file that's left off the command line isn't missed either.
- **Can the payors give a tract, or the line that a rebooking replaces?** Without one the replacement is
  a guess, and a wrong guess blames something that didn't change, which is short of rule 4. The totals
  stay right. It's known to guess wrong where:
  - another booking, such as a late deduction, comes on a check before the true rebooking
  - a check lists a rebooking, then reverses one of its own bookings, and only then the rebooking's
    reversal
  - two tracts have the same share, volume and price, their deductions change, and they're rebooked in
    another order
  - a share changes to one that an older reversal has, and that reversal was never rebooked.
- **Is "volume" the right cause for a booking that's withdrawn or added?** The report says that the
  volume fell to zero or rose from it, even where the well's volume stayed the same and the money moved
  to another owner, product or interest. The alternative is a cause of its own, beyond SPEC.md's four.
- **Should odd lines be refused or flagged?** A `B` line with a negative volume and value is taken as a
  booking, and cancels nothing. A first payment of 7,000.00 whose figures multiply to 700.00 is shown
  without a warning.

## Rules that must always hold
1. A booking is never reversed twice.
2. A reversal cancels only an earlier booking that it mirrors exactly, for the same owner, payor,
   well, product, interest and production month. If there's one left to cancel, it does.
3. A reversal that cancels nothing stays in plain sight, and its money still counts.
4. The named causes of an adjustment add up to it, to the cent, and nothing is blamed that didn't
   change.
5. A month's first payment and its adjustments add up to where it stands now.
6. The totals by production month equal the totals by check.
7. No check is counted twice or in part: a damaged file gives an error, and never a report.

## Other rules
- An identical copy of a check counts once, with a notice on standard error.
- Checks go by date, and on one day by payor and number, with shorter numbers first. "Earlier" means on
  an earlier check, or higher up on the same one.
- Of several identical bookings, a reversal cancels the oldest.
- Codes and names are compared as written, so `01001` isn't `1001`, and a new operator's reversal of
  the old operator's booking is unmatched.
- Taxes and deductions are compared by kind and name. Their order, lines of 0.00 and splitting one over
  several lines don't matter.
- A replacement is on its reversal's check, above or below it, or else on a later one. Each check's
  bookings are given out in turn, without looking at later checks.
- Where a check reverses one of its own bookings, the lines from that reversal on count as a later
  check when replacements are chosen. So two corrections on one check form a chain.
- A booking goes to a reversal with its own share if one is waiting, and only otherwise to another.
  Either way, the check's own reversals come first, then older ones, and last any that repeat an
  earlier reversal.
- After that, the same volume counts for most, then the same price, and then the same total withheld.
  Ties go to the oldest, except that on one check a matched reversal comes before an unmatched one.
- A volume change is valued at the old price and share, a price change at the new volume and old share,
  and a share change at the new volume and price. Half a cent rounds away from zero.
- Taxes count as deductions, even where a tax only moved because the value did.
- What stated values leave unexplained is called rounding up to two cents, and the payor's arithmetic
  above that.
- A booking that's reversed and not rebooked, or added after the month's first check, is explained as
  volume going to or from zero, with its deductions.
- An unmatched reversal with a replacement is explained from its own figures. Without one, it's its own
  cause. Either way it counts, so a month whose first payment isn't in the files stands at only what
  the files paid for it.
- An unmatched reversal that repeats several earlier ones names the latest that canceled a booking.
- A check may be for nothing or for less than nothing, and prices may be below zero.
- A file with no checks is refused, since its transfer probably failed.
