// eligibility ENTRIES.csv
//
// Sorts a book prize's entries into eligible, ineligible and doubtful lists. CATALOG_URL and
// PUBLISHERS_URL say where the national catalog and the publishers' database are.
import cli
import error
import io
import settings
import system
import time
import ./catalog { Catalog }
import ./dates
import ./entries
import ./report
import ./rulings
import ./search

// Lists the entries that were first published this year, those that weren't, and those in doubt.
// Set CATALOG_URL and PUBLISHERS_URL to the addresses of the two catalogs.
data Options {
  file: cli.File,  // a CSV file with the columns title, author and isbn
}

Options is cli.Cli { file as "ENTRIES" }

// The ways that a run can fail. Each one holds the message for the user.
type Failure = unfinished(Text) | cannot_start(Text) | output_lost(Text)

fn connect() -> List<Catalog> {
  national = settings.url("CATALOG_URL") else fail error.bad_request("CATALOG_URL isn't set")
  publishers =
    settings.url("PUBLISHERS_URL") else fail error.bad_request("PUBLISHERS_URL isn't set")
  [catalog.at(:national, national), catalog.at(:publishers, publishers)]
}

fn run(options: Options) {
  year = dates.Year.of(time.date(Clock.now()).year) else panic("the clock is in range")
  period = dates.whole_year(year)
  var catalogs = connect() catch e { fail Failure.cannot_start("{e}") }
  submitted = entries.parse(io.read_text(options.file.path())) catch e {
    fail Failure.cannot_start("can't read the entries: {e}")
  }

  evidence = search.investigate(submitted, edit catalogs)
  lists = rulings.judge(submitted, evidence, period)
  io.write_stdout(report.text(lists, period)) catch e {
    fail Failure.output_lost("the lists are incomplete: {e}")
  }

  unfinished = evidence.count(each => each is :unanswered(_))
  if unfinished > 0 {
    count = unfinished.with_noun("entry", "entries")
    fail Failure.unfinished("a catalog didn't answer, which left {count} doubtful")
  }
}

fn report_error(exit_code: u8, message: Str) -> u8 {
  io.report(exit_code, "eligibility: {system.unquoted_line(message)}")
}

fn main() -> u8 {
  options = cli.read<Options>("eligibility") catch e { return cli.report(e) }
  run(options) catch failure {
    return match failure {
      :unfinished(message) => report_error(1, message)
      :cannot_start(message) => report_error(2, message)
      :output_lost(message) => report_error(3, message)
    }
  }

  0
}
