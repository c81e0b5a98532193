// What a plan's crosses come to on average: how related they are, and how their parents score.
import ./survey { Cross }
import ./tree { Measure }

// A mean is kept as a fraction, so that nothing is rounded before it's shown.
pub data Mean { total: Size, count: Size } where count > 0

// If any of the figures is only a lower limit, then so is their mean.
pub type MeanRelatedness = exactly(Mean) | at_least(Mean)

// `levels` has a mean for each of Measure.all.
pub data Summary { count: Size, relatedness: MeanRelatedness, levels: List<Mean> }

// Every cross counts, whatever its verdict, and a tree counts once for each cross that it's in.
pub fn Summary.of(crosses: [Cross]) -> Summary? {
  claim (result is none) == crosses.is_empty()
  claim if result is some(summary) {
    summary.count == crosses.size and match summary.relatedness {
      :exactly(share) | :at_least(share) =>
        share.count == crosses.size and share.total == crosses.sum(it => it.relatedness.share())
    }
  }

  claim if result is some(summary) {
    (summary.relatedness is :exactly(_)) == every it in crosses { it.relatedness is :exactly(_) }
  }

  claim if result is some(summary) {
    every measure: Measure {
      summary.level(measure).count == 2 * crosses.size
        and summary.level(measure).total
          == crosses.sum(it => it.pair.first.level(measure) + it.pair.second.level(measure))
    }
  }

  if crosses.is_empty() { return none }
  count = crosses.size
  share = Mean { total: crosses.sum(cross => cross.relatedness.share()), count }
  is_flagged = crosses.any(cross => cross.relatedness.is_flagged())
  Summary {
    count,
    relatedness: if is_flagged { :at_least(share) } else { :exactly(share) },
    levels: Measure.all.map(measure => mean_level(crosses, measure)),
  }
}

fn mean_level(crosses: [Cross], measure: Measure) -> Mean {
  total = crosses.sum(it => it.pair.first.level(measure) + it.pair.second.level(measure))
  Mean { total, count: 2 * crosses.size }
}

pub fn Summary.level(self, measure: Measure) -> Mean { @levels[Int(measure)] }

pub proof fn the_order_of_the_crosses_is_ignored(crosses: [Cross], reordered: [Cross]) {
  require is_permutation(crosses, reordered)

  claim if Summary.of(crosses) returns ours and Summary.of(reordered) returns theirs {
    ours == theirs
  }
}
