// The table of every household's quote and verdict.
import unicode
import ./inputs { Household }
import ./kits { Kit }
import ./review { Review, Verdict }

pub type Report { rows: List<List<Text>> }

pub fn Report.new() -> Report {
  Report { rows: [["Household", "Quoted", "Price", "Verdict", "Approved", "Price"]] }
}

pub fn Report.add(edit self, household: Household, review: Review) {
  verdict = review.verdict
  @rows.push(
    [household.name]
      + kit_cells(verdict.quoted())
      + [label(verdict)]
      + kit_cells(verdict.approved())
  )
}

pub fn Report.text(self) -> Text {
  unicode.format_table(@rows, [:left, :left, :right, :left, :left, :right])
}

fn kit_cells(kit: Kit?) -> List<Text> {
  if kit is some(found) { [found.name, found.price.text().with_commas()] } else { ["no kit", "-"] }
}

fn label(verdict: Verdict) -> Text {
  match verdict {
    :right(_) => "right"
    :too_small(..) => "too small"
    :too_large(..) => "too large"
    :unquoted(_) => "not quoted"
  }
}
