// Says why a pair meets or breaks a clause, by giving the facts that decide it.
import ./farm
import ./lineage
import ./register { Register }
import ./rules/clause { Clause, Pair, fill_halves, share_of }
import ./rules/pedigree { Pedigree }
import ./rules/quality { Profile, Quality, fits, has_quality }
import ./rules/tree { Tree, shared_months }
import ./wording { amount, average, capitalized, listed, percent }

pub fn reason(clause: Clause, register: Register, pedigree: Pedigree, pair: Pair) -> Text {
  (a, b) = (pair.first, pair.second)
  match clause {
    :either_parent(profile) | :both_parents(profile) =>
      "{facts(register, pedigree, a, profile)}. {facts(register, pedigree, b, profile)}."
    :one_and_other(one, other) => about_halves(register, pedigree, pair, one, other)
    :related_at_most(limit) => "{capitalized(wording.how_related(pair.relatedness(pedigree)))}. The limit is {percent(share_of(limit))}."
    :flower_together(count) =>
      "They flower together for {shared_months(a, b).size.with_noun("month")}, and need {count}."
    :average_at_least(measure, level) => "Their {measure.label} averages {average(measure, a.level(measure), b.level(measure))}, and needs {amount(measure, level)}."
  }
}

fn about_halves(
  register: Register,
  pedigree: Pedigree,
  pair: Pair,
  one: Profile,
  other: Profile,
) -> Text {
  orders = [copy pair, pair.swapped()]
  if orders.first_where(it => fill_halves(pedigree, it, one, other) == :yes) is some(order) {
    return "{facts(register, pedigree, order.first, one)}. {facts(register, pedigree, order.second, other)}."
  }

  if orders.any(it => fill_halves(pedigree, it, one, other) == :unsure) {
    return "It depends on ancestry that isn't recorded."
  }

  for half in [copy one, copy other] {
    if orders.all(it => fits(pedigree, it.first, half) == :no) {
      return "Neither has {wording.unstressed(wording.wanted(half))}."
    }
  }

  // Some tree may fit each half, so it has to be the same tree for both.
  order = orders.first_where(it => fits(pedigree, it.first, one) != :no) else panic("one may fit")
  verb = if fits(pedigree, order.first, one + other) == :yes { "fits" } else { "may fit" }
  (star, partner) = (register.name(order.first.id), register.name(order.second.id))
  "{star} {verb} both halves, but one tree can fill only one, and {partner} fits neither."
}

fn facts(register: Register, pedigree: Pedigree, tree: Tree, profile: Profile) -> Text {
  var phrases = List<Text>()
  for quality in profile {
    phrase = fact(pedigree, tree, quality)
    if not phrases.has(phrase) { phrases.push(phrase) }
  }

  "{register.name(tree.id)} has {listed(phrases)}"
}

fn fact(pedigree: Pedigree, tree: Tree, quality: Quality) -> Text {
  match quality {
    :at_least(measure, _) | :at_most(measure, _) =>
      "{measure.label} of {amount(measure, tree.level(measure))}"
    :flowers_in(_) => "flowers from {wording.season(tree.flowering)}"
    :descends_from(founder) | :free_of(founder) => match has_quality(
      pedigree,
      tree,
      :descends_from(founder),
    ) {
      :yes => "{farm.name(founder)} ancestry"
      :no => "no {farm.name(founder)} ancestry"
      :unsure => "unknown ancestry"
    }
    :fully_recorded => if pedigree.has_gap(tree.id) {
      "unknown ancestry"
    } else {
      "fully recorded ancestry"
    }
  }
}

// Names the parents that are missing from the two trees' lines, if any are.
pub fn missing_parents(register: Register, pedigree: Pedigree, pair: Pair) -> Text? {
  gaps = lineage.gaps_behind(pedigree, pair)
  if gaps.is_empty() { return none }
  "The records lack {listed(gaps.map(gap => wording.gap_name(register, gap)))}."
}

pub fn shared_ancestry(register: Register, pedigree: Pedigree, pair: Pair) -> Text {
  nearest = lineage.nearest_shared(pedigree, pair)
  names = listed(nearest.map(id => register.name(id)))
  match nearest {
    [] => "No shared ancestor is on record."
    [id] if id == pair.first.id or id == pair.second.id => "{names} is an ancestor of the other."
    [_] => "Their nearest shared ancestor is {names}."
    else => "Their nearest shared ancestors are {names}."
  }
}
