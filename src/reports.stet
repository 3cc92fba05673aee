// Lays out the daily allotments, the gains from timing and the harvesters' visits, for a terminal
// or a spreadsheet.
import csv
import unicode
import ./money { Money }
import ./season { DayReport, Outcome, Visit }

// The first row is the header. The first `label_columns` hold words, and the rest hold numbers.
pub type Table { rows: List<List<Text>>, label_columns: Size }

pub fn allotments(days: [DayReport]) -> Table {
  var rows: List<List<Text>> = [
    ["date", "group", "grower", "allotted", "cut", "stoppage", "field", "choice", "delivered"],
  ]
  for report in days {
    for delivery in report.deliveries {
      allotment = delivery.allotment
      rows.push([
        "{report.day.date}",
        allotment.group,
        allotment.grower,
        "{allotment.loads}",
        "{allotment.cut}",
        "{allotment.catch_up.stoppage}",
        "{allotment.catch_up.field}",
        "{allotment.catch_up.choice}",
        "{delivery.loads()}",
      ])
    }
  }

  Table { rows, label_columns: 3 }
}

// With `values`, which has one for each outcome, there's a last column for them.
pub fn timing(outcomes: [Outcome], values: List<Money>?) -> Table {
  var header: List<Text> = ["group", "grower", "delivered", "left", "sweetness", "sugar", "gain"]
  if values is not none { header.push("value") }

  var rows: List<List<Text>> = [header]
  for at, outcome in outcomes {
    var row: List<Text> = [
      outcome.group,
      outcome.grower,
      "{outcome.delivered}",
      "{outcome.left}",
      if outcome.sweetness is some(average) { "{average}" } else { "" },
      "{outcome.sugar}",
      "{outcome.gain}",
    ]
    if values is some(column) { row.push("{column[at]}") }
    rows.push(row)
  }

  Table { rows, label_columns: 2 }
}

pub fn visits(all: [Visit]) -> Table {
  var rows: List<List<Text>> = [["group", "grower", "from", "to", "round", "loads"]]
  for visit in all {
    rows.push([
      visit.group,
      visit.grower,
      "{visit.from}",
      "{visit.to}",
      "{visit.round}",
      "{visit.loads}",
    ])
  }

  Table { rows, label_columns: 4 }
}

pub fn Table.aligned(self) -> Text {
  alignments = List<unicode.Align>.filled_by(@rows[0].size, column => if column < @label_columns {
    :left
  } else {
    :right
  })

  unicode.format_table(@rows, alignments)
}

pub fn Table.csv(self) -> Text {
  var writer = csv.Writer.for_people(',', line_ending: :lf)
  for row in @rows { writer.write_row(row) }
  writer.take_text()
}
