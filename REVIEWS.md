# Reviews

## 2027-01-09, of db37851
One small bug, in a well's name. No money was lost or failed to add up, and nothing panicked.

Tried on the built program:
- All 24 of the owner's cases, and about 35 odd corrections by hand: repeats, chains, two tracts, late
  deductions, checks of one day and the largest figures.
- 600 random sets of checks, whole and for each well and date. I added up the printed amounts again,
  compared the accounts with and without `--well`, and shuffled and repeated the checks.
- Odd numbers, dates, names, line endings and options, every cut of a counted file, a link, a pipe, a
  folder and closed output.
- A million lines (4 s, 2 GB), 300,000 owners or payors, and 500,000 lines in one account (about 1 s each).

### Bug: a renamed well doesn't get its latest name
    C ACME       ANN        1          2026-03-25        700.00
    W B W1             2026-01 OIL  RI        1000.00    70.0000 0.01000000        700.00        700.00 Old
    E       1
    C ACME       ANN        2          2026-04-25        700.00
    W B W1             2026-02 OIL  RI        1000.00    70.0000 0.01000000        700.00        700.00 New
    E       1

NOTES.md says that "a well has its latest name even on an older check", so `--check 1` should say
`Well W1 (New)`. It says `Well W1 (Old)`. The report, even with `--well W1`, calls the well Old in 2026-01
and New in 2026-02. No amount is affected.

### For the owner to decide
These follow NOTES.md or README.md, but I saw each of them, and each could hurt a user. The worst are first.

1. **Should a line with no volume or value ever be a replacement?** Each case starts with a booking of
   700.00 (volume 1,000, price 70, share 0.01), and has a later deduction of 12.00 on a `B` line with that
   share and no volume, price or value. README.md's Limits had none of the three.
   - The booking is reversed for good, and the deduction comes a year later. The report says "Rebooked as
     -12.00" and "Volume fell from 1,000.00 to 0.00", which is the sentence that you asked to be rid of
     for a withdrawn booking.
   - One check has the reversal, a rebooking at share 0.0125, and then the deduction. Its summary has
     -700.00 of volume changes and +875.00 of added bookings. The truth is +175.00 of share changes.
   - The booking is corrected, then reversed again by mistake, and the deduction comes later. The 700.00
     that was taken twice is summarized as "Taken back until a later check", though it never comes back.
     It's still listed as unmatched.
2. **Should a well's report say that it covers only one well?** It's headed "Royalties of owner ANN". With
   700.00 paid for W1 and an unmatched -700.00 for W2 on one check, `--well W1` says "There are no
   unmatched reversals", above a check for 0.00. (See NOTES.md's open questions.)
3. **May a well's printout show the owner's other wells?** On that check, `--well W1 --check 1` gives W2's
   number, name and unmatched amount. Both kinds of printout give each check's whole amount. An owner
   who's selling the well may hand them to the buyer. (See NOTES.md's open questions.)
4. **Should a rebooking's value get a warning?** Where the first payment isn't in the files, and the
   reversal and the rebooking both state 70.00 for figures that come to 700.00, nothing points it out.
5. **Should the report say that replacements are guesses?** It states them as facts. The four wrong
   guesses that README.md had all happen as described. So do two more:
   - Two tracts go from shares of 0.01 and 0.05 to 0.011 and 0.051, and are rebooked in the other order.
     The report says "Share fell from 0.05000000 to 0.01100000", for -2,730.00.
   - A rebooking comes on the check before its reversal. A price change of +10.00 is told as +710.00 added
     and -700.00 withdrawn.
6. **Are the losses that can't be noticed still acceptable?** Without sample/2026-05.txt, Jones 2's 102.70
   "was withdrawn", with exit code 0. A file that's cut at `H 000` is accepted. A check that comes again
   from `Acme` in place of `ACME` counts twice, with no notice.
