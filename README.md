# Royalty Check Detail Untangler

An oil or gas royalty check often mixes this month's payment with corrections that reach back years. This
command, `untangle`, is for owners of mineral rights and the payment offices that serve them. It reads the
checks' detail files, and sorts their lines by the month in which the oil or gas was produced. It then says
where each month stands, and how much of each correction came from volume, price, share and deductions.

## The words that it uses

- The *payor* is the company that writes a check, and the *owner* is who it pays.
- A *booking* is a line of a check that pays for one well's production in one month. Its *value* is the
  well's volume × the price × the owner's share, and its *net* is that value less taxes and deductions.
- A *reversal* is a line that takes a booking back, by repeating it with the signs turned. It's *unmatched*
  if the files have no such booking left for it to cancel.
- A *replacement*, or *rebooking*, is the corrected booking that takes the place of a reversed one.
- An *account* is all of an owner's lines for one production month, well, product, type of interest and
  payor. Its *standing* is what those lines come to.
- An *adjustment* is a change to what an account was first paid. It's usually a reversal with its
  replacement. A booking that's reversed and not rebooked was *withdrawn*, and a later booking that
  replaces nothing was *added*.

## Running it

Run these commands in the project's top folder. They build the program as `tmp/main`, write a
[detail file](#the-detail-file) and print its report. In the file, check 1001 books 700.00 for January's oil.
Check 1002 reverses that, and rebooks it with a higher volume and a lower price.

```sh
stet build
cat > tmp/checks.txt <<'END'
C ACME       ANN        1001       2026-03-25        700.00
W B W1             2026-01 OIL  RI        1000.00    70.0000 0.01000000        700.00        700.00 Smith 1H
E       1
C ACME       ANN        1002       2026-04-25         48.00
W R W1             2026-01 OIL  RI       -1000.00    70.0000 0.01000000       -700.00       -700.00 Smith 1H
W B W1             2026-01 OIL  RI        1100.00    68.0000 0.01000000        748.00        748.00 Smith 1H
E       2
END
tmp/main tmp/checks.txt
```

The last command prints this, in which "item 2" means the check's second well line:

```
Royalties of owner ANN
======================

There are no unmatched reversals.

Production month 2026-01 stands at 748.00
-----------------------------------------
Well W1 (Smith 1H), OIL, RI interest, from ACME
       700.00  First paid on check 1001 (2026-03-25) item 1.
               Volume 1,000.00, price 70.0000, share 0.01000000: 700.00 less 0.00 withheld.
       +48.00  Adjusted on check 1002 (2026-04-25) item 1.
               Reverses the 700.00 booked on check 1001 (2026-03-25) item 1.
               Rebooked as 748.00 on check 1002 (2026-04-25) item 2.
                   +70.00  Volume rose from 1,000.00 to 1,100.00.
                   -22.00  Price fell from 70.0000 to 68.0000.
       748.00  Current standing, made up of:
                   748.00  Booking on check 1002 (2026-04-25) item 2.
                           Volume 1,100.00, price 68.0000, share 0.01000000: 748.00 less 0.00 withheld.

Totals by production month
--------------------------
Month    Standing
2026-01    748.00
Total      748.00

Totals by check
---------------
Date        Payor  Check  Amount
2026-03-25  ACME   1001   700.00
2026-04-25  ACME   1002    48.00
Total                     748.00
```

In real use, name all the files that you have, in any order, since the program keeps nothing between runs.
Each owner gets a report like the one above. For a longer example, `tmp/main sample/*.txt` prints
[sample/report.out](sample/report.out), which has taxes, deductions and unmatched reversals.

If a booking states a value that's over two cents from volume × price × share, a line under its figures
says so, or for a replacement, under its `Rebooked as` line. It changes no amount and no exit code.

    WARNING: volume x price x share is 700.00, not 70.00.

The exit code is 0 for a report, even one with unmatched reversals. It's 1 for a file that's damaged or
contradicts another. It's 2 for a bad command line, a file that can't be read or options that match no
check, and 3 if output was lost.

## One owner, well, check or day

| Option | What it does |
|-|-|
| `--owner CODE` | Keeps only that owner, compared as written. Alone, it prints that owner's report. |
| `--well NUMBER` | Keeps only that well, compared whole and as written, with all of its products, interests and payors. Alone or with `--owner`, it prints the report for that well. |
| `--check NUMBER` | Explains each check with that number, padded or not, in place of the report. |
| `--date YYYY-MM-DD` | Does the same for each check of that date. |

A check has to match all the options that are given, and it matches `--well` if it has a line for that
well. If none does, the only output is `no check matches`, on standard error. Still give it all the
files, since a check's reversals are paired with earlier and later checks.

An explanation has a summary by kind of amount, the check's unmatched reversals, and what the check did
to each account. For `tmp/main --owner 70412 --check 1003 sample/*.txt`, that's:

    Check 1003 (2026-05-25) from ACME to owner 70412
    ================================================
           +31.00  Share changes
           -11.73  Tax and deduction changes
          -834.75  Unmatched reversals not rebooked
          +102.70  Returned from an earlier check
          -712.78  Amount of the check

    1 unmatched reversal
    --------------------
          -834.75  Production month 2026-01, on check 1003 (2026-05-25) item 2.
                   Well 42-301-00001 (Smith 1H), OIL, RI interest, from ACME.
                   Its booking was already reversed on check 1002 (2026-04-25) item 2.

    Production month 2026-01 has -712.78 on this check
    --------------------------------------------------
    Well 42-301-00001 (Smith 1H), OIL, RI interest, from ACME
          -834.75  Adjusted on check 1003 (2026-05-25) item 2.
                   UNMATCHED: reverses 834.75, but cancels no booking.
                   Not rebooked.
                      -834.75  The unmatched reversal itself.
            63.80  Standing after this check.

    Well 42-301-00002 (Jones 2), GAS, RI interest, from ACME
          +121.97  Adjusted on check 1002 (2026-04-25) item 6.
                   Reverses the 102.70 booked on check 1001 (2026-03-25) item 2.
                   Rebooked as 121.97 on check 1003 (2026-05-25) item 1.
                      +102.70  Returned from an earlier check.
                       +31.00  Share rose from 0.00500000 to 0.00625000.
                       -11.73  Taxes and deductions rose from 21.30 to 33.03.
                                 SEVERANCE tax rose from 9.30 to 11.63.
                                 COMPRESSION deduction rose from 0.00 to 6.40.
                                 GATHERING deduction rose from 12.00 to 15.00.
           121.97  Standing after this check.

Where a reversal and its replacement are on different checks, each has only part of the money. Above,
check 1003 returns the 102.70 that check 1002's explanation gives as `Taken back until a later check`.

A well's report has only that well's accounts and unmatched reversals, and the months, checks and owners
with a line for it. So it's headed `Royalties of owner 70412 from well 42-301-00002 only`, and may say
`There are no unmatched reversals for this well.` Where a check also pays for other wells, the well's part
stands beside its amount.
`tmp/main --well 42-301-00002 sample/*.txt` ends with:

    Totals by check
    ---------------
    Date        Payor  Check   Amount  This well
    2026-03-25  ACME   1001    937.45     102.70
    2026-04-25  ACME   1002    785.30    -102.70
    2026-05-25  ACME   1003   -712.78     121.97
    Total                                 121.97

With `--well`, an explanation tells only that well's accounts, but still adds up to the whole check. The
rest of the money is given as `Other wells`, in the summary and under each month that has their lines.
All of the check's unmatched reversals are listed, whichever well they're for. With `--check 1003`, that
well's summary is:

           +31.00  Share changes
           -11.73  Tax and deduction changes
          +102.70  Returned from an earlier check
          -834.75  Other wells
          -712.78  Amount of the check

## The detail file

The layout is our own, so a payor's file has to be converted to it.

A file has one or more checks. A check is a `C` line, its `W` lines and an `E` line, and each `W` line
is followed by its `T` and `D` lines.

An `H` line says how many checks there are from there to the next `H` line or the file's end, copies
included. With more or fewer, the file is refused as damaged. It's optional, and may stand before,
between or after checks, but not inside one. So files that each begin with one can be joined.

    H       1
    C ACME       70412      1001       2026-03-25        102.70
    W B 42-301-00002   2026-01 GAS  RI        8000.00     3.1000 0.00500000        124.00        102.70 Jones 2
    T SEVERANCE                     9.30
    D GATHERING                    12.00
    E       1

| Column 1 | Columns | Field |
|-|-|-|
| `H`, a count | 3-9 | Count of checks |
| `C`, a check | 3-12 | Payor |
| | 14-23 | Owner |
| | 25-34 | Check number, whose leading zeros are dropped |
| | 36-45 | Date, as YYYY-MM-DD |
| | 47-59 | Amount, which has to be the sum of the nets |
| `W`, a well | 3 | `B` for a booking or a rebooking, `R` for a reversal |
| | 5-18 | Well number |
| | 20-26 | Production month, as YYYY-MM |
| | 28-31 | Product |
| | 33-36 | Type of interest |
| | 38-49 | The whole well's volume, with 2 places, under 100 million |
| | 51-60 | Price for each unit of that volume, with 4 places, under 10,000 |
| | 62-71 | The owner's share, with 8 places, from 0 to 1 |
| | 73-85 | The owner's value, before taxes and deductions |
| | 87-99 | Net, which has to be the value less the `T` and `D` lines |
| | 101 on | Well name, which may be left out |
| `T`, a tax, or `D`, a deduction | 3-22 | Name |
| | 24-36 | Amount withheld |
| `E`, the check's end | 3-9 | Count of `W` lines |

Money has 2 places and is under a billion. Numbers are written with their point, and with a leading
minus if they're negative. Columns between fields are blank, blank lines are skipped, and all but the
well name is ASCII. A reversal repeats its booking, with the signs of the volume and all money turned.
Its price and share stay as they were.

## What's proved, and what isn't

Most of the proofs start from the checks once they've been read, and stop before the report is put into
text. They cover the runs that finish, and don't rule out a crash, as when memory runs out.

These are proved:
- **Checks.** A check's lines add up to its amount, and have its owner, payor, number and date. A check
  that comes again is kept once if it's the same, and refused if it isn't. Its number loses the zeros and
  blanks in front, and nothing else. (That no padding is left is checked as each check is read.)
- **Refused files.** A file is only accepted if each `H` line has as many checks under it as the count
  that was read from it. Once a file has been refused, no report is printed and the exit code isn't 0.
- **Sorting.** Each check goes to its own owner, once. An owner's checks go by date, payor and number.
  Every line goes to its own account, oldest first, even if the account comes to 0.00. No owner or account
  comes twice.
- **Reversals.** A booking is reversed at most once, and only by a later reversal in its own account
  that mirrors it exactly. If any such booking is left, a reversal cancels the oldest. Taxes and
  deductions are compared by the total for each kind and name, however they were listed.
- **Unmatched reversals.** Each one is found, is given a true reason, and counts in the standing. It's
  called a repeat just when an earlier reversal in its account, matched or not, has the same figures.
- **Replacements.** A replacement is a booking in the same account, on no earlier date than its
  reversal, and newer than the booking that it replaces. It replaces only one. No reversal is left as
  not rebooked while a booking after it replaces nothing.
- **Adjustments.** An adjustment goes from the figures that were reversed to those of its own
  replacement, or to nothing if there's none. An added booking goes from nothing to its own figures.
  The first payment and the adjustments add up to the current standing.
- **First payments.** A booking that replaces nothing is a first payment just when it's on its account's
  first check, unless its volume and value are both 0.00 and its net isn't.
- **Causes.** An adjustment's causes add up to it, to the cent. Between a reversal and its chosen
  replacement, volume, price, share and deductions are each named just when they changed, and get exactly
  the amount that NOTES.md's rule gives them. The payor's arithmetic gets nothing if both stated values
  are right. The taxes and deductions that are listed are just those that changed, and add up to their
  cause.
- **Withdrawn and added bookings.** A canceled booking with no replacement, or a later booking that
  replaces nothing, is never put down to volume, price or share. It has one cause for its whole net,
  unless its volume and value are both 0.00. But a wrong guess at a replacement can make a withdrawn or
  added booking look like a change of volume, price or share (see Limits).
- **Warnings.** A value is found to need a warning just when it's over two cents from volume × price ×
  share. Every booking is looked at, and no reversal is, but that's only tested.
- **Names.** Each account has the name on the owner's latest booking for its well and payor that has one,
  in any month and even if it was reversed. Failing that, it has the name on the latest such reversal.
- **Totals.** In what a report is printed from, each month that has a line comes once, in order, with the
  total of all its lines on the owner's checks. That's also the total of the accounts under it, and no
  other month's account is among them. The totals by month equal the totals by check. All of this goes
  for a well's report too, of that well's lines.
- **One well.** Its report has each of the well's accounts once, just as the full report has it, and no
  others. It lists each of the well's unmatched reversals, and none of another well's. The well's part of
  a check is the sum of its lines on that check.
- **Explanations.** Each of an owner's chosen checks gets one, in order. Its summary adds up to the
  check's amount, with or without `--well`, and so do its months. Its list of unmatched reversals has all
  of that check's, and nothing else.
- **Adjustments on two checks.** An adjustment is divided between two checks just when its replacement is
  on another check than its reversal. The report's causes go with the replacement, and what's returned
  cancels what was taken back.

These are only tested:
- The fields are read rightly, an `H` line's count among them. Other damage is noticed, a sound file is
  accepted, and every check that was read is handed on.
- The replacement is chosen as NOTES.md says, so repeats come last, and it may be listed above its reversal.
  The files don't say which booking it is, so it's a guess (see Limits).
- The options choose the right owners, wells and checks, and none is left out when there's no option. The
  proofs take that choice as given.
- Every owner, month, account, adjustment and unmatched reversal is printed just once in a report or
  explanation that should have it, with the right figures, dates, words and warnings.
- In an explanation, each amount goes to the right summary line. Each month's own total, the standing after
  the check, the amounts for other wells and the order are right.
- The summaries of all of an owner's checks come to the report's total for each cause.

For those, the tests in src/end_to_end make up checks for several owners, payors, products, taxes and
deductions. They compare every line of the reports and explanations, with and without `--well`, with a slow,
separate version of the rules (src/testing/clerk.tests). They also add up the printed amounts again, and
compare an owner's summaries with the full report (src/testing/audits.tests). Other tests make up corrections
whose true replacements are known, and expect just those (src/testing/stories.tests). The spacing is
compared with sample/report.out, and with printouts that are written out in the tests. Counts are tried on
every file of up to five checks and `H` lines that count 0 to 2, and the other damaged files are written by
hand.

To check all of this, run `stet prove --thorough` and then `stet test --thorough --scripts`.

## Limits

An owner may hold several tracts of land under one well, each with a line of its own. Payors give no
tract, and no reference to the line that a rebooking replaces, so the replacement is a guess.
A wrong guess blames something that didn't really change, though the totals stay right. It's
known to be wrong where:
- another booking, such as a late deduction, comes on a check before the true rebooking
- a check lists a rebooking, then reverses one of its own bookings, and only then the rebooking's
  reversal
- two tracts have the same share, volume and price, their deductions change, and they're rebooked in
  another order
- a share changes to one that an older reversal has, and that reversal was never rebooked
- a booking is withdrawn, and its account gets an unrelated one, such as a late deduction, on that check
  or any later one
- a share changes, and the same check has a late deduction at the old share
- two tracts' shares both change, and they're rebooked in another order
- a rebooking comes on an earlier check than its reversal
- two tracts with the same figures are reversed, and their first payments aren't in the files. The second
  reversal is taken for a repeat, so an older one that's still waiting can get its rebooking
- a booking is split into several, or several are merged into one. They get wrong causes, such as a change
  of share or volume beside an added or withdrawn booking, even if the pay is the same.

A reversal that's ordered before its booking is unmatched. That happens if the booking is lower on the same
check, or on a higher-numbered check of the same day.

A booking whose volume and value are both 0.00, and whose net isn't, is never a first payment. If it
replaces nothing, it's told as an added booking that changes the taxes and deductions. It's usually a late
deduction, but a fee for an idle month reads the same.

A production month after its check's date gets no warning.

A check that's repeated under another spelling of the payor, such as `Acme` for `ACME`, counts twice.

A well's printout can show other wells' money and names. It has each check's whole amount, and an
explanation lists the check's unmatched reversals for every well.

Some damage can't be noticed:
- the loss of checks that have no `H` line above them
- the loss of a whole file, or of a whole counted group along with its count. That includes a file
  that's cut off among the leading zeros of an `H` line, since `H 000` counts no checks
- a changed code, name, date, volume, price or share that's still well formed.

All the files are held in memory. A million well lines for one owner take up to about 6 seconds. They need
about 2.4 GB as 100 checks for 10,000 wells, and 3.6 GB as a million one-line checks, each for its own well.
Explaining takes about as long as the full report. A million one-line checks, all chosen at once, take
about a quarter longer, since they come to much more text.
