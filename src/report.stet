// The table of every household's quote and verdict, followed by the explanations.
import printf
import unicode
import ./explain { Case, energy, watts, wh }
import ./kits { Fault, Kit }
import ./review { Verdict }

pub type Report { rows: List<List<Text>>, explanations: Text = "" }

pub fn Report.new() -> Report {
  Report { rows: [["Household", "Quoted", "Price", "Verdict", "Approved", "Price"]] }
}

pub fn Report.add(edit self, case: Case) {
  verdict = case.review.verdict
  @rows.push(
    [case.household.name]
      + kit_cells(verdict.quoted())
      + [label(verdict)]
      + kit_cells(verdict.approved())
  )

  for at, line in case.explanation() {
    @explanations.add(if at == 0 { "\n" } else { "  " })
    @explanations.add("{printf.replace_control_chars(line)}\n")
  }
}

pub fn Report.text(self) -> Text {
  unicode.format_table(@rows, [:left, :left, :right, :left, :left, :right]) + @explanations
}

// Every kit in the catalog, with the battery that this household would need with its panels.
pub fn kit_table(case: Case) -> Text {
  year = case.review.year
  var rows: List<List<Text>> = [["Kit", "Price", "Panels", "Battery", "Needed", "Result"]]
  for kit in case.catalog {
    needed = match year.need(kit.panel_watts).value {
      :capacity(worst, _) => energy(worst.joules)
      :more_panels(..) => "-"
    }

    faults = kit.faults(year)
    outcome = if faults.is_empty() {
      "will do"
    } else {
      parts = faults.map(fault => part_name(fault.value)).join(", ")
      times = case.failing_times(kit).map(listed => " ({listed})") else ""
      "too small: {parts}{times}"
    }

    marked = if kit.is_withdrawn { "withdrawn, {outcome}" } else { outcome }
    rows.push(kit_cells(kit) + [watts(kit.panel_watts), wh(kit.battery_wh), needed, marked])
  }

  unicode.format_table(rows, [:left, :right, :right, :right, :right, :left])
}

fn part_name(fault: Fault) -> Text {
  match fault {
    :panels(..) => "panels"
    :battery(..) => "battery"
    :no_battery(_) => "no battery"
    :inverter(_) => "inverter"
    :surge(_) => "surge"
  }
}

fn kit_cells(kit: Kit?) -> List<Text> {
  if kit is some(found) { [found.name, found.price.text().with_commas()] } else { ["no kit", "-"] }
}

fn label(verdict: Verdict) -> Text {
  match verdict {
    :right(_) | :right_but_withdrawn(..) => "right"
    :too_small(..) => "too small"
    :too_large(..) => "too large"
    :unquoted(_) => "not quoted"
  }
}
