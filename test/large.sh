#!/bin/sh
# Runs the built program, $PROGRAM, on large files, to catch work that grows faster than its input.
set -eu

# Writes checks for the given number of wells and months. Each check pays for a new month, and
# corrects the volume of the one before. With a third argument, every line is for one well and month.
generate() {
  awk -v wells="$1" -v months="$2" -v is_crowded="${3:-}" '
    function entry(kind, well, month, volume) {
      if (is_crowded) { volume += (volume < 0 ? -1 : 1) * 10 * well; well = 0; month = 0 }
      body[count++] = sprintf("W %s %-14d %d-%02d OIL  RI   %12.2f   100.0000 0.01000000 %13.2f %13.2f\nT %-20s %13.2f",
        kind, well, 2000 + int(month / 12), month % 12 + 1, volume, volume, volume / 2, "SEVERANCE", volume / 2)
      amount += volume / 2
    }
    BEGIN {
      for (month = 0; month < months; month++) {
        count = 0; amount = 0
        for (well = 0; well < wells; well++) {
          entry("B", well, month, 100)
          if (month > 0) { entry("R", well, month - 1, -100); entry("B", well, month - 1, 102) }
        }
        printf "C ACME       ANN        %-10d %d-%02d-25 %13.2f\n", month, 2001 + int(month / 12), month % 12 + 1, amount
        for (at = 0; at < count; at++) print body[at]
        printf "E %7d\n", count
      }
    }'
}

expect_count() {
  count=$(grep -c -- "$2" out || true)
  [ "$count" = "$1" ] || { echo "expected $1 lines with '$2', but got $count"; exit 1; }
}

generate 500 120 > wide
timeout 60 "$PROGRAM" wide > out
expect_count 59500 '+2.00  Volume rose from 100.00 to 102.00'
expect_count 2 '^Total  *3,059,500.00$'
expect_count 1 'There are no unmatched reversals'

generate 10000 6 crowded > crowded
timeout 60 "$PROGRAM" crowded > out
expect_count 50000 'Rebooked as'
expect_count 1 'There are no unmatched reversals'

# Writes one check for a single well with no name, with the given count of each kind of line in turn.
# A kind is B for a booking or R for a reversal, and its Nth line has a volume of N hundredths.
one_account() {
  awk -v count="$1" -v kinds="$2" '
    BEGIN {
      for (turn = 1; turn <= length(kinds); turn++) amount += substr(kinds, turn, 1) == "B" ? count : -count
      printf "C ACME       ANN        1          2026-03-25 %13.2f\n", amount
      for (turn = 1; turn <= length(kinds); turn++) {
        kind = substr(kinds, turn, 1); sign = kind == "B" ? 1 : -1
        for (at = 1; at <= count; at++)
          printf "W %s W1             2026-01 OIL  RI   %12.2f   100.0000 0.01000000 %13.2f %13.2f\n",
            kind, sign * at / 100, sign, sign
      }
      printf "E %7d\n", count * length(kinds)
    }'
}

one_account 150000 R > account
timeout 30 "$PROGRAM" account > out
expect_count 1 '^150,*000 unmatched reversals$'

expect_crowd() {
  one_account 100000 "$1" > account
  timeout 20 "$PROGRAM" account > out || { echo "an account of $1 lines failed or was slow"; exit 1; }
  expect_count 100000 "$2"
}

# Whatever part the lines play, an account may have very many of them.
expect_crowd B 'First paid on'
expect_crowd BR 'Not rebooked'
expect_crowd RB 'Rebooked as'
expect_crowd R 'The files have no earlier booking'
expect_crowd BRR 'Its booking was already reversed'
expect_crowd RR 'It has the same figures as the unmatched reversal'

timeout 60 "$PROGRAM" --check 60 wide > out
expect_count 500 '+2.00  Volume rose from 100.00 to 102.00'
expect_count 1 '^ *25,500.00  Amount of the check$'

timeout 60 "$PROGRAM" --well 7 wide > out
expect_count 120 '^Well '
expect_count 2 '^Total  *6,119.00$'
expect_count 119 ' 25,500.00  *51.00$'

timeout 60 "$PROGRAM" --well 7 --check 60 wide > out
expect_count 2 '^Well '
expect_count 1 '^ *25,449.00  Other wells$'
expect_count 1 '^ *25,500.00  Amount of the check$'

# Writes the given number of checks, all of one day and for a single well with no name. Each has one
# line, and they take turns through the given kinds.
one_day() {
  awk -v count="$1" -v kinds="$2" '
    BEGIN {
      for (at = 0; at < count; at++) {
        kind = substr(kinds, at % length(kinds) + 1, 1); sign = kind == "B" ? 1 : -1
        printf "C ACME       ANN        %-10d 2026-03-25 %13.2f\n", at, sign
        printf "W %s W1             2026-01 OIL  RI   %12.2f   100.0000 0.01000000 %13.2f %13.2f\n",
          kind, sign, sign, sign
        print "E       1"
      }
    }'
}

expect_day() {
  one_day 100000 "$1" > day
  timeout 20 "$PROGRAM" --date 2026-03-25 day > out || { echo "a day of $1 checks failed or was slow"; exit 1; }
  expect_count 100000 '^Check '
  expect_count 100000 "$2"
}

# Very many checks may be chosen, and an account isn't searched again for each.
expect_day B 'Standing after this check'
expect_day R '^1 unmatched reversal$'
expect_day RB '+1.00  Returned from an earlier check'

# A report or an explanation that can't be written is an error.
for options in "" "--check 60"; do
  code=0
  "$PROGRAM" $options wide > /dev/full 2> err || code=$?
  [ "$code" = 3 ] || { echo "expected exit code 3 for a full disk, but got $code"; exit 1; }
done
