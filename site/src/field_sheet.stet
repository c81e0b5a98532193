// The season's plan as a spreadsheet, to take out to the orchard.
import csv
import ./register { Register }
import ./rules/summary { Summary }
import ./rules/survey { Cross }
import ./rules/tree { shared_months }
import ./wording

pub fn as_csv(register: Register, crosses: [Cross]) -> Text {
  var sheet = csv.Writer.for_people(',', [:codes, :codes])
  sheet.write_row(["Parent", "Other parent", "Pollinate in", "Relatedness", "Concerns"])
  for cross in crosses {
    (first, second) = (cross.pair.first, cross.pair.second)
    sheet.write_cell(as_code(register.name(first.id)))
    sheet.write_cell(as_code(register.name(second.id)))
    sheet.write_cell(wording.listed(shared_months(first, second).map(month => Text(month.label))))
    sheet.write_cell(wording.how_related(cross.relatedness))
    sheet.write_cell(wording.concerns(register, cross).join(". "))
    sheet.end_row()
  }

  if Summary.of(crosses) is some(summary) {
    figure = wording.how_related_on_average(summary.relatedness)
    sheet.write_row(["Average of the plan", "", "", figure, ""])
  }

  // Without a byte order mark, Excel garbles letters such as ɛ and ɔ in a name.
  text = sheet.take_text()
  if text.bytes.any(byte => byte > 127) { "\u{feff}{text}" } else { text }
}

// A column of codes marks every name with a digit, except a plain number of up to 11 digits.
fn as_code(name: Str) -> Text {
  is_left_bare = name.size <= 11 and name.parse_digits(10) is some(number) and "{number}" == name
  if is_left_bare { "'{name}" } else { name }
}
