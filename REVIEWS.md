# Reviews

## 2027-01-09, of db37851
One small bug, in a well's name. No money was lost or failed to add up, and nothing panicked.

Tried on the built program:
- All 24 of the owner's cases, and about 35 odd corrections by hand: repeats, chains, two tracts, late
  deductions, checks of one day and the largest figures.
- 600 random sets of checks, whole and for each well and date. I added up the printed amounts again,
  compared the accounts with and without `--well`, and shuffled and repeated the checks.
- Odd numbers, dates, names, line endings and options, every cut of a counted file, a link, a pipe, a
  folder and closed output.
- A million lines (4 s, 2 GB), 300,000 owners or payors, and 500,000 lines in one account (about 1 s each).

### Bug: a renamed well doesn't get its latest name
    C ACME       ANN        1          2026-03-25        700.00
    W B W1             2026-01 OIL  RI        1000.00    70.0000 0.01000000        700.00        700.00 Old
    E       1
    C ACME       ANN        2          2026-04-25        700.00
    W B W1             2026-02 OIL  RI        1000.00    70.0000 0.01000000        700.00        700.00 New
    E       1

NOTES.md says that "a well has its latest name even on an older check", so `--check 1` should say
`Well W1 (New)`. It says `Well W1 (Old)`. The report, even with `--well W1`, calls the well Old in 2026-01
and New in 2026-02. No amount is affected.

### For the owner to decide
These follow NOTES.md or README.md, but I saw each of them, and each could hurt a user. The worst are first.

1. **Should a line with no volume or value ever be a replacement?** Each case starts with a booking of
   700.00 (volume 1,000, price 70, share 0.01), and has a later deduction of 12.00 on a `B` line with that
   share and no volume, price or value. README.md's Limits had none of the three.
   - The booking is reversed for good, and the deduction comes a year later. The report says "Rebooked as
     -12.00" and "Volume fell from 1,000.00 to 0.00", which is the sentence that you asked to be rid of
     for a withdrawn booking.
   - One check has the reversal, a rebooking at share 0.0125, and then the deduction. Its summary has
     -700.00 of volume changes and +875.00 of added bookings. The truth is +175.00 of share changes.
   - The booking is corrected, then reversed again by mistake, and the deduction comes later. The 700.00
     that was taken twice is summarized as "Taken back until a later check", though it never comes back.
     It's still listed as unmatched.
2. **Should a well's report say that it covers only one well?** It's headed "Royalties of owner ANN". With
   700.00 paid for W1 and an unmatched -700.00 for W2 on one check, `--well W1` says "There are no
   unmatched reversals", above a check for 0.00. (See NOTES.md's open questions.)
3. **May a well's printout show the owner's other wells?** On that check, `--well W1 --check 1` gives W2's
   number, name and unmatched amount. Both kinds of printout give each check's whole amount. An owner
   who's selling the well may hand them to the buyer. (See NOTES.md's open questions.)
4. **Should a rebooking's value get a warning?** Where the first payment isn't in the files, and the
   reversal and the rebooking both state 70.00 for figures that come to 700.00, nothing points it out.
5. **Should the report say that replacements are guesses?** It states them as facts. The four wrong
   guesses that README.md had all happen as described. So do two more:
   - Two tracts go from shares of 0.01 and 0.05 to 0.011 and 0.051, and are rebooked in the other order.
     The report says "Share fell from 0.05000000 to 0.01100000", for -2,730.00.
   - A rebooking comes on the check before its reversal. A price change of +10.00 is told as +710.00 added
     and -700.00 withdrawn.
6. **Are the losses that can't be noticed still acceptable?** Without sample/2026-05.txt, Jones 2's 102.70
   "was withdrawn", with exit code 0. A file that's cut at `H 000` is accepted. A check that comes again
   from `Acme` in place of `ACME` counts twice, with no notice.

## 2027-01-09, second review, of ad6b553
One bug, in the causes given after a repeated reversal. No money was lost or failed to add up.

Tried on the built program, where the review above didn't look:
- Accounts whose first payment isn't in the files, bookings that are split or merged, reversals listed
  first, reversals with the wrong signs, and lines of 0.00.
- 20,000 random accounts, with each chosen replacement compared with my own model of NOTES.md. They differ
  only by the bug below.
- 80,000 files at once, odd file names, a file replaced or cut short while it's read, the report fed back
  in, a reader and a writer that each pause for two minutes, and full or closed streams.
- Byte-order marks, Latin-1, UTF-16, form feeds and padded lines. Each is read with the right amounts or
  refused. Two files that each begin with a byte-order mark are accepted apart, but refused once joined.
- A million well lines with five taxes and deductions each (10 s, 3 GB), a chain of 100,000 corrections on
  one check (1 s), and 80,000 deductions under one line (4 s).
- Sums of the largest figures. `--check` stops with an overflow on a check of 95,000 volume changes that are
  each worth a trillion dollars. The layout allows that, but no real user has it, so I don't count it.

### Bug: a repeated reversal takes another's replacement if the first payment isn't in the files
    C ACME       ANN        2          2026-04-25         70.00
    W R W1             2026-01 OIL  RI       -1000.00    70.0000 0.01000000       -700.00       -700.00
    W B W1             2026-01 OIL  RI        1100.00    70.0000 0.01000000        770.00        770.00
    E       2
    C ACME       ANN        3          2026-05-25       -750.00
    W R W1             2026-01 OIL  RI       -1000.00    70.0000 0.01000000       -700.00       -700.00
    W R W1             2026-01 OIL  RI       -1100.00    70.0000 0.01000000       -770.00       -770.00
    W B W1             2026-01 OIL  RI        1000.00    72.0000 0.01000000        720.00        720.00
    E       3

Check 3's item 1 repeats check 2's item 1, so 700.00 is taken twice. NOTES.md says that a booking goes
"last" to "any that repeat an earlier reversal", so the 720.00 should replace item 2. The summary of
`--check 3` should be this, and it is once the first payment of 700.00 is added on an earlier check:

           -70.00  Volume changes
           +20.00  Price changes
          -700.00  Unmatched reversals not rebooked
          -750.00  Amount of the check

Without that payment, the program gives the 720.00 to the repeat, in the report too:

           +20.00  Price changes
          -770.00  Withdrawn bookings
          -750.00  Amount of the check

So the 700.00 that was taken twice reads as a gain of 20.00, and a booking that was rebooked "was withdrawn".
The repeat is still listed as unmatched, but nothing says that it's a repeat, and it looks like any other
correction of a month from before the files. SPEC.md's corrections reach back years, so such months will be
common. README.md's Limits doesn't have this case.

### Another case of the renamed well's bug
A booking is named Old. The next check has its rebooking, named New, and below that its reversal, which
repeats the name Old. The report says `Well W1 (Old)`, though New is the latest name and is in that very month.

### For the owner to decide
These follow NOTES.md, but I saw each of them, and each could hurt a user. README.md's Limits has none of
them. The worst are first.

1. **Should one booking be replaceable by several, or several by one?** Two tracts with shares of 0.01 and
   0.02 are reversed, and rebooked as one line at 0.03. The pay is the same, but the report says "Share rose
   from 0.01000000 to 0.03000000", for +1,400.00, and that 1,400.00 was withdrawn. The other way round, it
   says that the share fell. A volume of 1,000 that's rebooked as 600 and 400 reads "Volume fell from
   1,000.00 to 600.00", with 280.00 added.
2. **Should "First paid" be said of a line that can't be a first payment?** A check of 2026 has a late
   deduction of 12.00 for 2023-06, a month from before the files. The report says "-12.00 First paid" and
   "Current standing, never adjusted", and the check's summary has it under "First payments". Unlike an old
   month's reversal, it comes with no sign that the month's earlier checks are missing.
3. **Should a reversal cancel a booking that's lower on its check, or on a later check of the same day?**
   Both of these list a sound reversal as unmatched, which somebody would take up with the payor:
   - A check corrects a month twice, and lists both reversals above both rebookings.
   - Check 1001 pays 700.00, and check 57 of the same day corrects it. The report says "The files have no
     earlier booking", and tells the 700.00 as added.
4. **Should a production month after its check's date get a warning?** A check of 2026-03-25 that pays for
   2062-01, a slip for 2026-01, is accepted without a word.
