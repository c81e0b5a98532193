// Ready-made clauses, and lists of them, to start from.
import ./farm
import ./rules/clause { Clause }
import ./rules/quality { Profile, Quality }
import ./rules/tree { Measure }
import ./rules/verdict { Rule }

pub table Goal    | label: Str        | hint: Str {
  hardy_and_heavy | "Hardy and heavy" | "Disease resistance crossed with yield"
  fine_flavour    | "Fine flavour"    | "Criollo's taste on a tougher tree"
  replanting      | "Replanting"      | "For farms lost to swollen shoot"
  wide_crosses    | "Wide crosses"    | "Bring distant lines together"
  blank           | "Blank"           | "No clauses at all"
}

pub fn Goal.clauses(self) -> List<Clause> {
  (criollo, scavina) = (farm.id_of("Criollo"), farm.id_of("Scavina"))
  match self {
    :hardy_and_heavy => [
      :one_and_other([:at_least(:black_pod, 7)], [:at_least(:harvest, 1700)]),
      :flower_together(3),
      :related_at_most(2),
      :either_parent([:at_least(:swollen_shoot, 6)]),
    ]
    :fine_flavour => [
      :one_and_other([:at_least(:flavour, 7), :descends_from(criollo)], [:at_least(:black_pod, 7)]),
      :average_at_least(:bean_weight, 125),
      :flower_together(2),
      :related_at_most(2),
    ]
    :replanting => [
      :both_parents([:at_least(:swollen_shoot, 6)]),
      :average_at_least(:harvest, 1600),
      :flower_together(1),
      :related_at_most(4),
    ]
    :wide_crosses => [
      :related_at_most(1),
      :one_and_other([:descends_from(scavina)], [:free_of(scavina)]),
      :flower_together(3),
    ]
    :blank => []
  }
}

// Whether replacing these rules would lose anything that no ready-made list brings back.
pub fn is_own_work(rules: [Rule]) -> Bool {
  clauses = rules.map(rule => rule.clause)
  rules.any(rule => not rule.is_on) or not Goal.all.any(goal => goal.clauses() == clauses)
}

// The kinds of clause that can be added, and what each says at first.
pub table Kind  | label: Str                  | hint: Str {
  one_and_other | "One parent, and the other" | "Two trees that complement each other"
  either_parent | "Either parent"             | "A quality that one of them is enough for"
  both_parents  | "Both parents"              | "A quality that neither may lack"
  relatedness   | "The pair's relatedness"    | "Keep close kin apart"
  flowering     | "The pair's flowering"      | "Months in flower together"
  average       | "The pair's average"        | "What their seedlings can be expected to score"
}

pub table first_draft(kind: Kind) -> Clause {
  :one_and_other => :one_and_other([:at_least(:swollen_shoot, 6)], [:at_least(:flavour, 7)])
  :either_parent => :either_parent([:at_least(:flavour, 7)])
  :both_parents  => :both_parents([:at_least(:bean_weight, 110)])
  :relatedness   => :related_at_most(2)
  :flowering     => :flower_together(3)
  :average       => :average_at_least(:harvest, 1700)
}

// A good level of some measure that the profile doesn't set a least level for yet.
pub fn another_quality(profile: Profile) -> Quality {
  unused = Measure.all.first_where(
    measure => not profile.any(it => it is :at_least(used, _) and used == measure)
  )
  if unused is some(measure) { :at_least(measure, measure.good) } else { :fully_recorded }
}
