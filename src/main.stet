// left-running ACCOUNTS STATEMENT...
import cli
import io
import system
import time { Date }
import zone
import ./accounts
import ./audit
import ./dates
import ./decisions { Decisions }
import ./ledger
import ./report
import ./sheet { Mistake }
import ./statement

// Finds the subscriptions in an estate's card statements, and pairs them with a list of accounts.
data Options {
  accounts: cli.File,        // the list of accounts, as CSV
  statements: Files,         // the card statements, as CSV
  decisions: cli.File?,      // what you've decided about some of the lines, as CSV
  today: Date?,              // report as of this date, written as 2027-01-31
  dates: dates.Order?,       // how to read 03/04/2026, if a statement doesn't show it
  charges: statement.Sign?,  // the sign of a charge, if a statement doesn't show it
  details: Bool,             // list each subscription's charges
}

type Files = List<cli.File> where it.size > 0, "name at least one statement"

Options is cli.Cli {
  accounts as "ACCOUNTS",
  statements as "STATEMENT",
  decisions as "--decisions FILE",
  today as "--today DATE",
  dates as "--dates",
  charges as "--charges"
}

fn local_date() -> Date { zone.local(system.time_zone()).to_local(Clock.now()).date }

fn run(options: Options) -> Text {
  // Each step gets what the one before it returned, so that their claims join up.
  claim before accounts.parse(_, bytes, _) {
    any io.read(path, _) returned contents { path == options.accounts.path() and contents == bytes }
  }

  claim before ledger.merge(merged, _) {
    merged.size == options.statements.size and every at, each in merged {
      any statement.parse(_, bytes, _) returned parsed {
        identical(parsed, each) and any io.read(path, _) returned contents {
          path == options.statements[at].path() and contents == bytes
        }
      }
    }
  }

  claim before audit.conduct(conducted, merged, date, _) {
    (any accounts.parse(_, _, as_of) returned parsed { parsed == conducted and as_of == date })
      and any ledger.merge(_, _) returned whole { identical(whole, merged) }
  }

  claim before audit.conduct(conducted, merged, _, followed) {
    if options.decisions is some(file) {
      any decisions.parse(_, bytes, named, searched) returned parsed {
        identical(parsed, followed)
          and named == conducted
          and identical(searched, merged)
          and any io.read(path, _) returned contents { path == file.path() and contents == bytes }
      }
    } else {
      identical(followed, Decisions())
    }
  }

  claim before report.write(written, _, _, _) {
    any audit.conduct(_, _, _, _) returned found { found == written }
  }

  claim if succeeds {
    any report.write(_, _, _, _) returned text { text == result }
  }

  today = options.today else local_date()
  hints = statement.Hints { order: options.dates, sign: options.charges }
  listed = accounts.parse(options.accounts.text(), io.read(options.accounts.path()), today)
  statements =
    options.statements.map(file => statement.parse(file.text(), io.read(file.path()), hints))
  book = ledger.merge(statements, today)
  decided = if options.decisions is some(file) {
    decisions.parse(file.text(), io.read(file.path()), listed, book)
  } else {
    Decisions()
  }

  report.write(audit.conduct(listed, book, today, decided), book, today, options.details)
}

fn complain(exit_code: u8, message: Str) -> u8 {
  io.report(exit_code, "left-running: {system.unquoted_line(message)}")
}

fn main() -> u8 {
  options = cli.read<Options>("left-running") catch e { return cli.report(e) }
  text = run(options) catch e {
    return match e {
      Mistake(mistake) => complain(1, mistake.message())
      io.Error(reason) => complain(2, "{reason}")
      zone.UnknownZone(reason) => complain(2, "{reason}; add --today")
    }
  }

  io.with_stdout(add => add(text)) catch e { return complain(3, "the report is incomplete: {e}") }

  0
}
