// What a clause can ask of a single tree.
import ./answer { Answer, opposite }
import ./pedigree { Pedigree, TreeId }
import ./tree { Level, Measure, Month, Tree }

pub type Quality =
  | at_least(Measure, Level)
  | at_most(Measure, Level)
  | flowers_in(Month)
  | descends_from(TreeId)
  | free_of(TreeId)
  | fully_recorded

// The qualities that one tree has to have together.
pub type Profile = List<Quality> where it.size >= 1

pub fn has_quality(pedigree: Pedigree, tree: Tree, quality: Quality) -> Answer {
  spec has_gap = pedigree.has_gap(tree.id)
  claim if has_gap and quality is :free_of(_) { result != :yes }
  claim (result == :yes) == match quality {
    :at_least(measure, level) => tree.level(measure) >= level
    :at_most(measure, level) => tree.level(measure) <= level
    :flowers_in(month) => tree.flowering.has(month)
    :descends_from(ancestor) => pedigree.has_in_line(tree.id, ancestor)
    :free_of(ancestor) => not has_gap and not pedigree.has_in_line(tree.id, ancestor)
    :fully_recorded => not has_gap
  }

  // All that's left in doubt is whether a gap hides an ancestor.
  claim (result == :unsure) == match quality {
    :descends_from(ancestor) | :free_of(ancestor) =>
      has_gap and not pedigree.has_in_line(tree.id, ancestor)
    else => false
  }

  match quality {
    :at_least(measure, level) => Answer.of(tree.level(measure) >= level)
    :at_most(measure, level) => Answer.of(tree.level(measure) <= level)
    :flowers_in(month) => Answer.of(tree.flowering.has(month))
    :descends_from(ancestor) => descends(pedigree, tree, ancestor)
    :free_of(ancestor) => opposite(descends(pedigree, tree, ancestor))
    :fully_recorded => Answer.of(not pedigree.has_gap(tree.id))
  }
}

pub fn fits(pedigree: Pedigree, tree: Tree, profile: Profile) -> Answer {
  if profile.any(quality => has_quality(pedigree, tree, quality) == :no) { return :no }
  if profile.all(quality => has_quality(pedigree, tree, quality) == :yes) { :yes } else { :unsure }
}

// An unknown parent could lead back to the ancestor, so a line with a gap never gets a no.
fn descends(pedigree: Pedigree, tree: Tree, ancestor: TreeId) -> Answer {
  claim if pedigree.has_gap(tree.id) { result != :no }

  if pedigree.has_in_line(tree.id, ancestor) { return :yes }
  if pedigree.has_gap(tree.id) { :unsure } else { :no }
}
