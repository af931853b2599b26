# Notes

## Rules that must always hold
1. A booking is never reversed twice.
2. A reversal cancels only an earlier booking that it mirrors exactly, for the same owner, payor,
   well, product, interest and production month. If there's one left to cancel, it does.
3. A reversal that cancels nothing stays in plain sight, and its money still counts.
4. The named causes of an adjustment add up to it, to the cent, and nothing is blamed that didn't
   change. That holds between a reversal and the replacement that was chosen, which may not be the one
   that the payor meant. A withdrawn or added booking is never put down to volume, price or share.
5. A month's first payment and its adjustments add up to where it stands now.
6. The totals by production month equal the totals by check, in a well's report too.
7. No check is counted in part, or twice, however its number is padded. A damaged file, such as one
   whose count of checks is wrong, gives an error and never a report. README.md's Limits has the
   losses and the repeats that can't be noticed.
8. In the explanation of a check, the summary adds up to the check's amount, to the cent, and so do the
   months.
9. Over the explanations of all of an owner's checks, each cause comes to just what it does in the full
   report, and what's taken back and what's returned cancel out. Under `--well`, that holds between the
   well's explanations and the well's report.
10. An unmatched reversal is always listed in its own check's explanation.
11. Each of a well's accounts reads the same with `--well` as without it.

## Other rules
These are the ones that neither SPEC.md nor README.md gives.

### Reading checks
- Checks are the same check if they have the same payor, owner and number. An identical copy gets a notice
  on standard error.
- A check may be for nothing or for less than nothing, and prices may be below zero.
- A file with no checks is refused, even if its `H` line counts 0, since its transfer probably failed.
- Codes and names, other than check numbers, are compared as written. So owner `070412` isn't `70412`, and a
  new operator's reversal of the old operator's booking is unmatched.
- A `B` line with negative figures is a booking, and cancels nothing.
- Of a payor's checks of one day, those with shorter numbers come first. "Earlier" means on an earlier
  check, or higher up on the same one.

### Explaining an adjustment
- A replacement is on its reversal's check, above or below it, or else on a later one. Each check's bookings
  are given out in turn, without looking at later checks. Where a check reverses one of its own bookings,
  the lines from that reversal on count as a later check, so two corrections on one check form a chain.
  These decide which waiting reversal gets a booking, and an earlier one outweighs all that follow:
  1. It has the booking's share.
  2. The check's own reversals come first, then older ones, and last any repeats.
  3. It has the same volume, then the same price, and then the same total withheld.
  4. It's the oldest, except that on one check a matched reversal comes before an unmatched one.
- A volume change is valued at the old price and share, a price change at the new volume and old share,
  and a share change at the new volume and price. Half a cent rounds away from zero.
- Taxes count as deductions, even where a tax only moved because the value did.
- What stated values leave unexplained is a cause of its own. It's called rounding up to two cents, and the
  payor's arithmetic above that.
- An account's first check is the first with any line for it, even one that's only a deduction. So a
  payment on a later check than that "was added", and is no first payment.
- A withdrawn or added booking whose volume and value are both 0.00 is explained by its taxes and deductions.
- An unmatched reversal with a replacement is explained from its own figures. Without one, it's its own
  cause. So a month whose first payment isn't in the files stands at only what the files paid for it.
- Of the earlier reversals with its figures, a repeat names the latest that canceled a booking, or if none
  did, the first.
- A value's warning stays even if its booking is later reversed, and isn't repeated under the current
  standing. A replacement's is also in the explanation of its reversal's check.

### Explaining a check, and keeping one well
- The options only choose what's printed, so damage to a check that they leave out is still refused.
- If one option is given twice, the last counts, as in most commands.
- Blanks around the number after `--check` don't matter. A blank number matches no check, not even check `0`.
- Explanations go by owner, and then in the order of checks. Each tells its first payments and
  adjustments in the report's order and words, so a well has its latest name even on an older check.
- A summary has a line for each kind of amount that's told under the check's months, even if that kind
  comes to 0.00, and for no other kind.
- "Standing after this check" counts that check and those before it, and not a later one of the same day.
- A reversal and its replacement on different checks are told on both, even if the checks are of one day
  or the reversal is unmatched. Each check has its own line's net.
- Under `--well`, a report keeps a check or a month even if the well's lines in it come to 0.00. If any of
  an owner's listed checks has another well's line, all of them get the "This well" column.
- Under `--well`, an explanation keeps all of the check's months, with their whole totals. "Other wells"
  comes last, in the summary and in a month.
