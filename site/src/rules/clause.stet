// A clause is one condition on a cross: on either parent, on both, or on the two as a pair.
import ./answer { Answer, both, either }
import ./pedigree { Pedigree }
import ./quality { Profile, fits }
import ./relatedness { Relatedness, Share, whole }
import ./tree { Level, Measure, Tree, shared_months }

// A tree is never paired with itself.
pub data Pair { first: Tree, second: Tree } where first.id != second.id

pub fn Pair.of(first: Tree, second: Tree) -> Pair? {
  claim (result is none) == (first.id == second.id)

  if first.id == second.id { none } else { Pair { first, second } }
}

pub fn Pair.swapped(self) -> Pair { Pair { first: @second, second: @first } }

pub fn Pair.relatedness(self, pedigree: Pedigree) -> Relatedness {
  relatedness.between(pedigree, @first.id, @second.id)
}

// A limit on relatedness goes up in steps of 6.25%, so it can be set at each familiar relationship.
pub type Sixteenths = Int where 0 <= it <= 8
pub type MonthCount = Int where 1 <= it <= 6

pub fn share_of(limit: Sixteenths) -> Share { limit * (whole / 16) }

pub type Clause =
  | either_parent(Profile)
  | both_parents(Profile)
  | one_and_other(Profile, Profile)
  | related_at_most(Sixteenths)
  | flower_together(MonthCount)
  | average_at_least(Measure, Level)

pub fn Clause.ask(self, pedigree: Pedigree, pair: Pair) -> Answer {
  (a, b) = (pair.first, pair.second)
  match self {
    :either_parent(profile) => either(fits(pedigree, a, profile), fits(pedigree, b, profile))
    :both_parents(profile) => both(fits(pedigree, a, profile), fits(pedigree, b, profile))
    :one_and_other(one, other) => either(
      fill_halves(pedigree, pair, one, other),
      fill_halves(pedigree, pair.swapped(), one, other),
    )
    :related_at_most(limit) => is_within(pair.relatedness(pedigree), limit)
    :flower_together(count) => Answer.of(shared_months(a, b).size >= count)
    :average_at_least(measure, level) => Answer.of(a.level(measure) + b.level(measure) >= 2 * level)
  }
}

// Whether the first tree fits `one` while the second fits `other`.
pub fn fill_halves(pedigree: Pedigree, pair: Pair, one: Profile, other: Profile) -> Answer {
  both(fits(pedigree, pair.first, one), fits(pedigree, pair.second, other))
}

// A lower limit can show that two trees are too close, but never that they're far enough apart.
fn is_within(related: Relatedness, limit: Sixteenths) -> Answer {
  if related.share() > share_of(limit) { return :no }
  if related.is_flagged() { :unsure } else { :yes }
}
