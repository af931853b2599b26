// untangle [--owner CODE] [--well NUMBER] [--check NUMBER] [--date YYYY-MM-DD] FILE...
//
// Reads royalty check detail files, and prints each owner's account by production month, or
// explains some of the checks.
import cli
import io
import system
import time
import ./checks { Check, CheckId, unpadded }
import ./detail { Damage, Reader }
import ./excerpts { Excerpt }
import ./explanations { Explanation }
import ./intake { Conflict, Intake }
import ./ledger { Ledger }
import ./report
import ./wells { Wells }

// Sorts the reversals and rebookings on royalty checks by production month, and explains them.
data Options {
  files: Files,      // detail files, in any order
  owner: Text?,      // keep only this owner
  well: Text?,       // keep only this well
  check: Text?,      // explain each check with this number, in place of the report
  date: time.Date?,  // explain each check of this date, in place of the report
}

type Files = List<cli.File> where it.size > 0, "name at least one detail file"

Options is cli.Cli {
  files as "FILE",
  owner as "--owner CODE",
  well as "--well NUMBER",
  check as "--check NUMBER",
  date as "--date YYYY-MM-DD"
}

fn Options.wells(self) -> Wells {
  if @well is some(number) { :only(number) } else { :every_well }
}

fn Options.matches(self, check: Check) -> Bool {
  (@owner is none or @owner == check.id.owner)
    and (if @check is some(written) { is_number_of(check, written) } else { true })
    and (@date is none or @date == check.date)
    and @wells().keeps(check)
}

// A blank number would be unpadded to 0, though it names no check.
fn is_number_of(check: Check, written: Str) -> Bool {
  not written.is_blank() and unpadded(written.trim_chars(" ")) == check.id.number
}

const exit_refused: u8 = 1
const exit_unreadable: u8 = 2
const exit_no_match: u8 = 2
const exit_output_lost: u8 = 3

const batch_bytes = 65_536

fn read_checks(file: cli.File) -> List<Check> {
  claim if succeeds { Reader.add_line never failed and Reader.finish returned _ }

  var reader = Reader.new()
  io.reader(file.path()).each_line(line => reader.add_line(line))
  reader.finish()
}

fn add_file(edit intake: Intake, file: cli.File) {
  for check in take read_checks(file) {
    name = describe(check.id)
    if not intake.add(check) {
      _ = complain(0, "{file.text()}: {name} was already read, and is counted once")
    }
  }
}

fn describe(id: CheckId) -> Text { "check {id.number} from {id.payor} to {id.owner}" }

fn print_owners(take owners: List<(Text, List<Check>)>, options: Options) {
  proved require every (owner, checks) in owners {
    checks.all_distinct(check => check.id) and every check in checks { check.id.owner == owner }
  }

  wells = options.wells()
  for at, (owner, checks) in take owners {
    if at > 0 { io.write_stdout("\n\n") }
    ledger = Ledger.new(owner, checks)
    if options.check is none and options.date is none {
      io.write_stdout(report.of_excerpt(Excerpt.new(ledger, wells)))
    } else {
      print_explanations(explanations.of_ledger(ledger, wells, check => options.matches(check)))
    }
  }
}

// Many small checks come to several times the report's text, so it isn't all held at once.
fn print_explanations(chosen: [Explanation]) {
  var out = ""
  for at, explanation in chosen {
    if at > 0 { out.add("\n\n") }
    out.add(report.of_explanation(explanation))
    if out.size >= batch_bytes or at == chosen.size - 1 {
      io.write_stdout(out)
      out.clear()
    }
  }
}

// Prints the message on standard error, and returns the exit code.
fn complain(exit_code: u8, message: Str) -> u8 {
  io.report(exit_code, "untangle: {system.unquoted_line(message)}")
}

fn main() -> u8 {
  // Nothing is printed until every file has been read, so a bad one never leaves half a report.
  claim before io.write_stdout(_) { read_checks never failed and Intake.add never failed }
  claim before read_checks(_) { io.write_stdout never called }
  claim never uses Stdout except [io.write_stdout, cli.read, cli.report]  // cli prints --help.
  claim if read_checks failed _ or Intake.add failed _ { result != 0 }

  options = cli.read<Options>("untangle") catch e { return cli.report(e) }

  var intake = Intake.new()
  for file in options.files {
    add_file(edit intake, file) catch e {
      return match e {
        Damage(damage) => complain(exit_refused, "{file.text()}:{damage.line}: {damage.message}")
        Conflict(conflict) => complain(
          exit_refused,
          "{file.text()}: {describe(conflict.id)} was already read, with different details",
        )
        io.Error(reason) => complain(exit_unreadable, reason.unquoted())
      }
    }
  }

  var owners = intake.by_owner()
  owners.retain(((_, checks)) => checks.any(check => options.matches(check)))
  if owners.is_empty() { return complain(exit_no_match, "no check matches") }

  print_owners(owners, options) catch e {
    return complain(exit_output_lost, "output was lost: {e}")
  }

  0
}
