// The season's plan as a spreadsheet, to take out to the orchard.
import csv
import ./register { Register }
import ./rules/summary { Summary }
import ./rules/survey { Cross }
import ./rules/tree { shared_months }
import ./wording

pub fn as_csv(register: Register, crosses: [Cross]) -> Text {
  var sheet = csv.Writer.for_people(',', [:codes, :codes])
  sheet.write_row(["Parent", "Other parent", "Pollinate in", "Relatedness", "Concerns"])
  for cross in crosses {
    (first, second) = (cross.pair.first, cross.pair.second)
    write_name(edit sheet, register.name(first.id))
    write_name(edit sheet, register.name(second.id))
    sheet.write_cell(wording.listed(shared_months(first, second).map(month => Text(month.label))))
    sheet.write_cell(wording.how_related(cross.relatedness))
    sheet.write_cell(wording.concerns(register, cross).join(". "))
    sheet.end_row()
  }

  if Summary.of(crosses) is some(summary) {
    figure = wording.how_related_on_average(summary.relatedness)
    sheet.write_row(["Average of the plan", "", "", figure, ""])
  }

  // Without a byte order mark, Excel garbles letters such as ɛ and ɔ in a name.
  text = sheet.take_text()
  if text.bytes.any(byte => byte > 127) { "\u{feff}{text}" } else { text }
}

// Every name with a digit gets a ' before it, or a spreadsheet could read 007, 3-4 or MAR12 as a
// number or a date. The writer adds most of these marks, and would double one that we had added.
fn write_name(edit sheet: csv.Writer, name: Str) {
  needs_mark = name.bytes.any(byte => byte.is_digit())
  sheet.write_cell(if needs_mark and is_left_bare(name) { "'{name}" } else { name })
}

// In a column of codes, the writer doesn't mark a plain number of up to 11 digits.
fn is_left_bare(code: Str) -> Bool {
  code.size <= 11 and code.parse_digits(10) is some(number) and "{number}" == code
}
