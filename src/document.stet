// The files that the user can save.
import ./cut { Cut }
import ./marks { MarkCount }
import ./saving
import ./sheet
import ./template
import ./units { Unit }

// What can be saved: the sheet, which has the table of marks, or the full-size template.
pub table Document | extension: saving.Extension {
  sheet            | :txt
  template         | :pdf
}

pub fn Document.contents(self, cut: Cut, count: MarkCount, unit: Unit) -> Text {
  match self {
    :sheet => sheet.bench_sheet(cut, count, unit)
    :template => template.document(cut, count, unit)
  }
}

pub fn Document.saved_as(self, name: Str) -> Text {
  match self {
    :sheet => "Saved the table as {name}."
    :template => "Saved the template as {name}. Print it at 100%."
  }
}
