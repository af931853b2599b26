# Notes

## Open questions
- **Which layout do the detail files have?** SPEC.md says only that they're fixed-width, with each
  well's line followed by its tax and deduction lines. So the layout is our own, and README.md gives
  it. A payor's file has to be converted to it.
- **What explains a stated value that isn't volume × price × share?** None of SPEC.md's four causes
  does, and putting the difference under one of them would blame something that may not have changed.
  So it's named on a line of its own, which counts toward the adjustment like the other causes.
- **Should a reversal that's a cent off its booking still cancel it?** We say no. It stays unmatched,
  so that somebody looks at it.

## Rules that must always hold
1. A booking is never reversed twice.
2. A reversal cancels only an earlier booking that it mirrors exactly, for the same owner, payor,
   well, product, interest and production month. If there's one left to cancel, it does.
3. A reversal that cancels nothing stays in plain sight, and its money still counts.
4. The named causes of an adjustment add up to it, to the cent, and nothing is blamed that didn't
   change.
5. A month's first payment and its adjustments add up to where it stands now.
6. The totals by production month equal the totals by check.
7. No check is counted twice or in part: a damaged file gives an error, and never a report.
