// The table of every household's quote and verdict, followed by the explanations.
import printf
import unicode
import ./explain { Case }
import ./kits { Kit }
import ./review { Verdict }

pub type Report { rows: List<List<Text>>, explanations: Text = "" }

pub fn Report.new() -> Report {
  Report { rows: [["Household", "Quoted", "Price", "Verdict", "Approved", "Price"]] }
}

pub fn Report.add(edit self, case: Case) {
  verdict = case.review.verdict
  @rows.push(
    [case.household.name]
      + kit_cells(verdict.quoted())
      + [label(verdict)]
      + kit_cells(verdict.approved())
  )

  for at, line in case.explanation() {
    @explanations.add(if at == 0 { "\n" } else { "  " })
    @explanations.add("{printf.replace_control_chars(line)}\n")
  }
}

pub fn Report.text(self) -> Text {
  unicode.format_table(@rows, [:left, :left, :right, :left, :left, :right]) + @explanations
}

fn kit_cells(kit: Kit?) -> List<Text> {
  if kit is some(found) { [found.name, found.price.text().with_commas()] } else { ["no kit", "-"] }
}

fn label(verdict: Verdict) -> Text {
  match verdict {
    :right(_) => "right"
    :too_small(..) => "too small"
    :too_large(..) => "too large"
    :unquoted(_) => "not quoted"
  }
}
