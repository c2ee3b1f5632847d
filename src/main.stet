// evening-load HOUSEHOLDS --kits FILE --sunshine FILE
//
// Reads the three spreadsheets, reviews each household's quote, and prints the report.
import cli
import glue
import io
import system
import ./battery { Percent, Site }
import ./explain { Case }
import ./inputs { Invalid }
import ./report { Report }
import ./review { Review }
import ./shortcut { BadSelection }
import ./sunshine { DullDays }

// Sizes each household's solar kit hour by hour, and shows where the daily shortcut quoted one
// that's too small or too large.
data Options {
  households: cli.File,
  kits: cli.File,                   // the catalog of kits
  sunshine: cli.File,               // the hourly yield of a clear day and a dull one
  dull_days: DullDays = 2,          // how many dull days come in a row each week
  charge_efficiency: Percent = 85,  // how much of the stored energy comes back
}

Options is cli.Cli {
  households as "HOUSEHOLDS",
  kits as "--kits FILE",
  sunshine as "--sunshine FILE",
  dull_days as "--dull-days N",
  charge_efficiency as "--charge-efficiency PERCENT"
}

// Each case holds the message for the user.
type Failure = python_failed(Text) | bad_input(Text) | write_failed(Text)

fn read<T: Owned>(file: cli.File, parse: fn(Str) -> T fails Invalid) -> T {
  text = io.read_text(file.path()) catch e { fail Failure.bad_input("{e.unquoted()}") }
  parse(text) catch e { fail Failure.bad_input("{file}: {e.message}") }
}

fn run(options: Options) {
  households = read(options.households, text => inputs.households(text))
  catalog = read(options.kits, text => inputs.catalog(text))
  site = Site {
    sunshine: read(options.sunshine, text => inputs.sunshine_figures(text, options.dull_days)),
    charge_efficiency: options.charge_efficiency,
  }

  var findings = Report.new()
  for household in households {
    reviewed = Review.of(household.appliances, site, catalog) catch e {
      reason = match e {
        glue.LibraryError(error) => "the old Python failed: {error.message}"
        BadSelection(_) => "the old selector chose a kit that wouldn't do"
      }

      fail Failure.python_failed("{household.name}: {reason}")
    }

    findings.add(Case { household, review: reviewed, site, catalog })
  }

  io.with_stdout(add => add(findings.text())) catch e {
    fail Failure.write_failed("the output is incomplete: {e.text()}")
  }
}

fn report_error(exit_code: u8, message: Str) -> u8 {
  io.report(exit_code, "evening-load: {system.unquoted_line(message)}")
}

fn main() -> u8 {
  options = cli.read<Options>("evening-load") catch e { return cli.report(e) }
  run(options) catch failure {
    return match failure {
      :python_failed(message) => report_error(1, message)
      :bad_input(message) => report_error(2, message)
      :write_failed(message) => report_error(3, message)
    }
  }

  0
}
