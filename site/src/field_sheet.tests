import ./rules/clause { Pair }
import ./samples

// The cell for a tree with this name, which has to be the same in both parents' columns.
fn cell_for(name: Str) -> Text {
  var register = Register()
  samples.add_seedling(edit register, name, "Sika", "Kete")
  pair = Pair { first: register.added[0].tree, second: samples.named("Dua") }
  crosses = [copy pair, pair.swapped()].map(it => Cross {
    pair: it,
    relatedness: :exactly(0),
    verdict: :permitted,
  })

  rows = csv.rows(as_csv(register, crosses), ',')
  expect rows[1][0] == rows[2][1]
  rows[1][0]
}

test "every name with a digit gets one mark" (picks: [u8; 16], size: u8, digits_only: Bool) {
  characters = if digits_only { "019" } else { "019Ae./" }
  name = picks[..1 + size % 16].map(it => "{Char(characters[it % characters.size])}").join("")
  has_digit = name.has('0') or name.has('1') or name.has('9')
  expect cell_for(name) == if has_digit { "'{name}" } else { name }
}

test "a name that's a mark and a plain number gets no second mark" {
  expect cell_for("'12") == "'12" and cell_for("'007") == "''007"
}
