// evening-load HOUSEHOLDS --kits FILE --sunshine FILE
//
// Reads the three spreadsheets, reviews each household's quote, and prints the report.
import cli
import glue
import io
import system
import ./battery { Percent, Site }
import ./explain { Case }
import ./inputs { Household, Parsed }
import ./names
import ./report { Report }
import ./review { Review }
import ./spreadsheet { Invalid }
import ./shortcut { BadSelection }
import ./sunshine { DullDays }
import ./kits { Kit }
import ./year { Sites }

// Sizes each household's solar kit hour by hour, and shows where the daily shortcut quoted one
// that's too small or too large.
data Options {
  households: cli.File,
  kits: cli.File,                   // the catalog of kits
  sunshine: cli.File,               // the hourly yield of a clear day and a dull one
  dull_days: DullDays = 2,          // how many dull days come in a row each week
  charge_efficiency: Percent = 85,  // how much of the stored energy comes back
  household: Text?,                 // show only this household, and how every kit would serve it
}

Options is cli.Cli {
  households as "HOUSEHOLDS",
  kits as "--kits FILE",
  sunshine as "--sunshine FILE",
  dull_days as "--dull-days N",
  charge_efficiency as "--charge-efficiency PERCENT",
  household as "--household NAME"
}

// Each case holds the message for the user.
type Failure = python_failed(Text) | bad_input(Text) | write_failed(Text)

// Adds a warning for each column that's ignored.
fn read<T: Owned>(
  file: cli.File,
  edit warnings: Set<Text>,
  parse: fn(Str) -> Parsed<T> fails Invalid,
) -> T {
  text = io.read_text(file.path()) catch e { fail Failure.bad_input("{e.unquoted()}") }
  Parsed { value, ignored } = parse(text) catch e { fail invalid_in(file, e) }
  warnings.extend(ignored.map(heading => "{file}: ignoring the column \"{heading}\""))
  value
}

fn invalid_in(file: cli.File, invalid: Invalid) -> Failure {
  :bad_input("{file}: {invalid.message}")
}

fn review_household(household: Household, sites: Sites, catalog: [Kit]) -> Review {
  claim if succeeds and household.quote is not none { result.verdict.quoted() == household.quote }

  Review.of(household.appliances, sites, catalog, household.quote) catch e {
    reason = match e {
      glue.LibraryError(error) => "the old Python failed: {error.message}"
      BadSelection(mistake) => mistake.message
    }

    fail Failure.python_failed("{household.name}: {reason}")
  }
}

fn report_on_all(households: [Household], sites: Sites, catalog: [Kit]) -> Text {
  var findings = Report.new()
  for household in households {
    reviewed = review_household(household, sites, catalog)
    findings.add(Case { household, review: reviewed, catalog })
  }

  findings.text()
}

fn report_on_one(name: Str, households: [Household], sites: Sites, catalog: [Kit]) -> Text {
  key = names.key(name)
  household = households.first_where(each => names.key(each.name) == key)
    else fail Failure.bad_input("there's no household named {name}")
  reviewed = review_household(household, sites, catalog)
  case = Case { household, review: reviewed, catalog }

  var findings = Report.new()
  findings.add(case)
  "{findings.text()}\n{report.kit_table(case)}"
}

fn run(options: Options) {
  var warnings = Set<Text>()
  sheet = read(options.households, edit warnings, text => inputs.household_sheet(text))
  catalog = read(options.kits, edit warnings, text => inputs.catalog(text))
  households = sheet.households(catalog) catch e { fail invalid_in(options.households, e) }
  skies =
    read(options.sunshine, edit warnings, text => inputs.sunshine_figures(text, options.dull_days))
  sites = skies.map(sunshine => Site { sunshine, charge_efficiency: options.charge_efficiency })

  output = if options.household is some(name) {
    report_on_one(name, households, sites, catalog)
  } else {
    report_on_all(households, sites, catalog)
  }

  // These go first, since a reader that stops early, as head does, ends the program.
  for warning in warnings { Log.line(line_for(warning)) }
  io.with_stdout(add => add(output)) catch e {
    fail Failure.write_failed("the output is incomplete: {e.text()}")
  }
}

fn line_for(message: Str) -> LogLine { "evening-load: {system.unquoted_line(message)}" }
fn report_error(exit_code: u8, message: Str) -> u8 { io.report(exit_code, line_for(message)) }

fn main() -> u8 {
  options = cli.read<Options>("evening-load") catch e { return cli.report(e) }
  run(options) catch failure {
    return match failure {
      :python_failed(message) => report_error(1, message)
      :bad_input(message) => report_error(2, message)
      :write_failed(message) => report_error(3, message)
    }
  }

  0
}
