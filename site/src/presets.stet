// Ready-made lists of clauses to start from.
import ./rules/clause { Clause }

pub const hardy_and_heavy: List<Clause> = [
  :one_and_other([:at_least(:black_pod, 7)], [:at_least(:harvest, 1700)]),
  :flower_together(3),
  :related_at_most(2),
  :either_parent([:at_least(:swollen_shoot, 6)]),
]
