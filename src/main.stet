// eligibility ENTRIES [--period DATES]
//
// Sorts a book prize's entries into eligible, ineligible and doubtful lists. CATALOG_URL and
// PUBLISHERS_URL say where the national catalog and the publishers' database are.
import cli
import error
import io
import settings
import system
import time
import ./catalog { Catalog }
import ./dates
import ./entries
import ./report
import ./rulings
import ./search

// Lists the entries that were first published this year, those that weren't, and those in doubt.
// Set CATALOG_URL and PUBLISHERS_URL to the addresses of the two catalogs.
data Options {
  file: cli.File,  // a CSV file with the columns title, author and isbn
  period: Text?,   // the prize period, as in 2026 or 2025-10/2026-09, if it isn't this year
}

Options is cli.Cli { file as "ENTRIES", period as "--period DATES" }

// The ways that a run can fail. Each one holds the message for the user.
type Failure = unfinished(Text) | cannot_start(Text) | output_lost(Text)

fn connect() -> List<Catalog> {
  national = settings.url("CATALOG_URL") else fail error.bad_request("CATALOG_URL isn't set")
  publishers =
    settings.url("PUBLISHERS_URL") else fail error.bad_request("PUBLISHERS_URL isn't set")
  [catalog.at(:national, national), catalog.at(:publishers, publishers)]
}

fn prize_period(options: Options) -> dates.Span {
  written = options.period else {
    year = dates.Year.of(time.date(Clock.now()).year) else panic("the clock is in range")
    return dates.whole_year(year)
  }

  dates.parse(written) else fail Failure.cannot_start(
    "--period takes a year, or a range such as 2025-10/2026-09 or 2025-10-15/2026-10-14"
  )
}

fn run(options: Options) {
  period = prize_period(options)
  var catalogs = connect() catch e { fail Failure.cannot_start("{e}") }
  submitted = entries.parse(io.read_text(options.file.path())) catch e {
    fail Failure.cannot_start("can't read the entries: {e}")
  }

  evidence = search.investigate(submitted, edit catalogs)
  lists = rulings.judge(submitted, evidence, period)
  io.write_stdout(report.text(lists, period)) catch e {
    fail Failure.output_lost("the lists are incomplete: {e}")
  }

  unfinished = evidence.count(each => each is :unanswered(_))
  if unfinished > 0 {
    count = unfinished.with_noun("entry", "entries")
    fail Failure.unfinished("a catalog didn't answer, which left {count} doubtful")
  }
}

fn report_error(exit_code: u8, message: Str) -> u8 {
  io.report(exit_code, "eligibility: {system.unquoted_line(message)}")
}

fn main() -> u8 {
  options = cli.read<Options>("eligibility") catch e { return cli.report(e) }
  run(options) catch failure {
    return match failure {
      :unfinished(message) => report_error(1, message)
      :cannot_start(message) => report_error(2, message)
      :output_lost(message) => report_error(3, message)
    }
  }

  0
}
