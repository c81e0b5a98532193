// The few crosses that there's time to pollinate by hand this season.
import json { Json }
import ./clause { Pair }
import ./pedigree { TreeId }
import ./survey { Cross }
import ./tree { Month, shared_months }

// A pair is the same cross whichever way round it was chosen.
pub data Planned { older: TreeId, younger: TreeId } where older < younger

pub fn Planned.of(pair: Pair) -> Planned {
  claim (result.older, result.younger) == (pair.first.id, pair.second.id)
    or (result.older, result.younger) == (pair.second.id, pair.first.id)

  (a, b) = (pair.first.id, pair.second.id)
  Planned { older: min(a, b), younger: max(a, b) }
}

pub proof fn the_order_of_the_trees_is_ignored(pair: Pair) {
  claim Planned.of(pair) == Planned.of(pair.swapped())
}

pub const most_places = 12

pub type Places = Int where 1 <= it <= most_places

// A plan never has more crosses than places, or the same cross twice.
pub type Plan { pub readonly places: Places, pub readonly crosses: List<Planned> }
  claim @crosses.size <= @places
  // allow(slow-guard): the claim above keeps the list to a dozen crosses.
  claim every later in 0..@crosses.size {
    every earlier in 0..later { @crosses[earlier] != @crosses[later] }
  }

pub Plan is Json

pub fn Plan.new() -> Plan { Plan { places: 5, crosses: [] } }

pub fn Plan.has(self, pair: Pair) -> Bool { @crosses.has(Planned.of(pair)) }

pub fn Plan.is_full(self) -> Bool {
  claim result == (@crosses.size >= @places)

  @crosses.size == @places
}

pub fn Plan.add(edit self, pair: Pair) {
  spec is_added = not (old self).has(pair) and not (old self).is_full()
  claim @crosses == if is_added { old @crosses + [Planned.of(pair)] } else { old @crosses }
  claim @places == old @places

  if not @has(pair) and not @is_full() { @crosses.push(Planned.of(pair)) }
}

pub fn Plan.remove(edit self, pair: Pair) {
  claim @crosses == (old @crosses).filter(it => it != Planned.of(pair))
  claim @places == old @places

  if @crosses.find(Planned.of(pair)) is some(at) { @crosses.remove(at) }
}

// No cross is dropped to make the plan fit, so there are always places for those that it has.
pub fn Plan.set_places(edit self, places: Places) {
  claim @crosses == old @crosses
  claim @places == if places >= @crosses.size { places } else { @crosses.size }

  @places = max(places, @crosses.size)
}

// The page suggests only a cross that can be made, and that there's no doubt about.
spec fn is_worth_suggesting(cross: Cross) -> Bool {
  (first, second) = (cross.pair.first.flowering, cross.pair.second.flowering)
  cross.verdict == :permitted
    and cross.relatedness is :exactly(_)
    and any month: Month { first.has(month) and second.has(month) }
}

fn is_safe_to_suggest(cross: Cross) -> Bool {
  claim result == is_worth_suggesting(cross)

  cross.verdict == :permitted
    and not cross.relatedness.is_flagged()
    and not shared_months(cross.pair.first, cross.pair.second).is_empty()
}

// Prefers trees that the plan uses least, to keep the seedlings diverse, and then the least
// related.
pub fn Plan.suggestion(self, crosses: [Cross]) -> Cross? {
  claim if result is some(cross) {
    crosses.has(cross) and cross.verdict == :permitted and cross.relatedness is :exactly(_)
  }

  claim if result is some(cross) { not @has(cross.pair) }
  claim if result is none {
    every cross in crosses { @has(cross.pair) or not is_safe_to_suggest(cross) }
  }

  candidates = crosses.filter(cross => is_safe_to_suggest(cross) and not @has(cross.pair))
  candidates.min_by(
    it => (@uses(it.pair.first.id) + @uses(it.pair.second.id), it.relatedness.share())
  )
}

fn Plan.uses(self, tree: TreeId) -> Size {
  @crosses.count(it => it.older == tree or it.younger == tree)
}

// Fills the free places with suggestions, for as long as there are any.
pub fn Plan.fill(edit self, crosses: [Cross]) {
  claim never panics

  spec kept = old @crosses
  claim @places == old @places
  claim @crosses.size >= kept.size and @crosses[..kept.size] == kept
  claim every planned in @crosses {
    kept.has(planned) or any cross in crosses {
      planned == Planned.of(cross.pair) and is_worth_suggesting(cross)
    }
  }

  claim @is_full() or every cross in crosses { @has(cross.pair) or not is_worth_suggesting(cross) }

  for _ in @crosses.size..@places { @add((@suggestion(crosses) else return).pair) }
}
