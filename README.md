# Royalty Check Detail Untangler

`untangle` reads the detail files of oil and gas royalty checks, and sorts their lines by production
month. It pairs each reversal with the booking that it cancels, finds the replacement, and says how
much of the difference came from volume, price, share and deductions.

    stet build
    tmp/main sample/*.txt

Give it all the files that you have, in any order, since it keeps nothing between runs. For each
owner it prints the unmatched reversals, each month's account and current standing, and the totals by
month and by check. [sample/report.out](sample/report.out) is the whole of that report. Here's a part:

    Well 42-301-00002 (Jones 2), GAS, RI interest, from ACME
           102.70  First paid on check 1001 (2026-03-25) item 2.
                   Volume 8,000.00, price 3.1000, share 0.00500000: 124.00 less 21.30 withheld.
           +19.27  Adjusted on check 1002 (2026-04-25) item 6.
                   Reverses the 102.70 booked on check 1001 (2026-03-25) item 2.
                   Rebooked as 121.97 on check 1003 (2026-05-25) item 1.
                       +31.00  Share rose from 0.00500000 to 0.00625000.
                       -11.73  Taxes and deductions rose from 21.30 to 33.03.
                                 SEVERANCE tax rose from 9.30 to 11.63.
                                 COMPRESSION deduction rose from 0.00 to 6.40.
                                 GATHERING deduction rose from 12.00 to 15.00.
           121.97  Current standing, made up of:

"Item 6" is the check's sixth well line. The exit code is 0 for a report, even one with unmatched
reversals, 1 for a file that's damaged or contradicts another, 2 for a bad command line or a file that
can't be read, and 3 if output was lost. A million well lines for one owner take about 6 seconds and 2 GB.

## The detail file

A file has one or more checks. A check is a `C` line, its `W` lines and an `E` line, and each `W` line
is followed by its `T` and `D` lines.

    C ACME       70412      1001       2026-03-25        102.70
    W B 42-301-00002   2026-01 GAS  RI        8000.00     3.1000 0.00500000        124.00        102.70 Jones 2
    T SEVERANCE                     9.30
    D GATHERING                    12.00
    E       1

| Column 1 | Columns | Field |
|-|-|-|
| `C`, a check | 3-12 | Payor |
| | 14-23 | Owner |
| | 25-34 | Check number |
| | 36-45 | Date, as YYYY-MM-DD |
| | 47-59 | Amount, which has to be the sum of the nets |
| `W`, a well | 3 | `B` for a booking or a rebooking, `R` for a reversal |
| | 5-18 | Well number |
| | 20-26 | Production month, as YYYY-MM |
| | 28-31 | Product |
| | 33-36 | Type of interest |
| | 38-49 | The whole well's volume, with 2 places, under 100 million |
| | 51-60 | Price for each unit of that volume, with 4 places, under 10,000 |
| | 62-71 | The owner's share, with 8 places, from 0 to 1 |
| | 73-85 | The owner's value, before taxes and deductions |
| | 87-99 | Net, which has to be the value less the `T` and `D` lines |
| | 101 on | Well name, which may be left out |
| `T`, a tax, or `D`, a deduction | 3-22 | Name |
| | 24-36 | Amount withheld |
| `E`, the check's end | 3-9 | Count of `W` lines |

Money has 2 places and is under a billion. Numbers are written with their point, and with a leading
minus if they're negative. Columns between fields are blank, blank lines are skipped, and all but the
well name is ASCII. A reversal repeats its booking, with the signs of the volume and all money turned.
Its price and share stay as they were.

## What's proved, and what isn't

Proved, for all checks once they've been read:
- A booking is reversed at most once, and only by a later reversal that mirrors it exactly, for the
  same well, product, interest, payor and month. No reversal is left unmatched while such a booking
  stands. Putting the checks in order, and splitting them by owner, is only tested.
- Every unmatched reversal of a well and month is found for the list, and counts in its standing.
- The reasons given for a change in figures add up to it, to the cent. A figure that didn't change gets
  none of it, and nor does the payor's arithmetic if both stated values are right.
- The first payment and the adjustments add up to the current standing.
- A check's lines add up to its amount, each month's total is the sum of that month's lines, and the
  totals by month equal the totals by check.
- A check that comes again is kept once if it's the same, and refused if it isn't.

Checked on every run: no line is part of two replacements.

Only tested: reading the files, choosing the replacement, the exact split among the causes, why a
reversal is unmatched, and printing all of the above. One test adds up the printed report again, for
generated checks.
