// The chart's figures as a table, which can be sorted.
import fields
import extra/data_table
import ../../src/reports { Line, Report }
import ./report_words { average_text, bounds, finding_label, gap_text, mixed_label }

// `others` and `gap` are only for sorting by.
data Row {
  skill: Text,
  own: Int?,
  others: Int?,
  others_text: Text,
  is_mixed: Bool,
  raters: Int?,
  gap: Int?,
  gap_text: Text,
  finding: Text,
}

Row is fields.Fields

fn Row.new(line: Line) -> Row {
  comparison = line.comparison
  average = comparison.others?.average
  middle = average.map(it => (bounds(it).0 + bounds(it).1) / 2)
  Row {
    skill: line.skill.name,
    own: comparison.own.map(score => Int(score)),
    others: middle,
    others_text: average.map(average_text) else "",
    is_mixed: comparison.others?.views == :mixed,
    raters: comparison.others?.raters,
    gap: if comparison.own is some(own) { middle.map(tenths => 10 * own - tenths) } else { none },
    gap_text: gap_text(comparison) else "",
    finding: finding_label(comparison.finding),
  }
}

pub view ReportTable(report: Report) {
  live columns = [
    data_table.column("skill", "Skill"),
    data_table.column("own", "Self"),
    data_table.column("others", "Colleagues"),
    data_table.column("raters", "Rated by"),
    data_table.column("gap", "Gap"),
    data_table.column("finding", "Finding"),
  ]
  live table = data_table.table(report.lines.map(line => Row(line)), row => row.skill, @columns)

  <data_table.Table table={@table} label="Ratings by skill">
    view cell(row, field) {
      match field {
        "others" => {
          "{row.others_text}"
          if row.is_mixed { <small class="mixed-note">" {mixed_label}"</small> }
        }
        "gap" => "{row.gap_text}"
        else => "{@table.cell_text(row, field)}"
      }
    }
  </data_table.Table>
}
