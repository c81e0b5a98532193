// Puts figures and clauses into words. In a sentence, asterisks surround the parts to stress.
import ./farm
import ./lineage { Gap }
import ./register { Register }
import ./rules/clause { Clause, Pair, Sixteenths, share_of }
import ./rules/quality { Profile, Quality }
import ./rules/relatedness { Relatedness, Share, whole }
import ./rules/summary { Mean, MeanRelatedness, Summary }
import ./rules/survey { Cross }
import ./rules/tree { Flowering, Level, Measure, shared_months }
import ./rules/verdict { Verdict }

// The letter of the clause at this position.
pub fn letter(at: Size) -> Text { "{Char(u8('A' + at))}" }

pub fn pair_name(register: Register, pair: Pair) -> Text {
  "{register.name(pair.first.id)} × {register.name(pair.second.id)}"
}

pub fn gap_name(register: Register, gap: Gap) -> Text {
  "{register.name(gap.tree)}'s {gap.role.name}"
}

// Joins items as in "a, b and c".
pub fn listed(items: [Text]) -> Text {
  if items.size < 2 { return items.join("") }
  "{items[..items.size - 1].join(", ")} and {items[items.size - 1]}"
}

pub fn capitalized(text: Str) -> Text { text[..1].upper_ascii() + text[1..] }

pub fn unstressed(sentence: Str) -> Text { sentence.replace("*", "") }

// Writes a count of the last decimal place, so that 110 with two places is "1.10".
fn decimal(count: Int, places: Size) -> Text {
  (units, rest) = ((count / 10.pow(places)).with_commas(), count % 10.pow(places))
  if places == 0 { units } else { "{units}.{rest.zero_pad(places)}" }
}

// The same, without the zeros that its decimals end in.
fn short_decimal(take count: Int, take places: Size) -> Text {
  while places > 0 and count % 10 == 0 {
    count /= 10
    places -= 1
  }

  decimal(count, places)
}

// Divides to the nearest whole number, and rounds a half up.
fn nearest(dividend: Int, divisor: Int) -> Int {
  require dividend >= 0 and divisor > 0

  claim (2 * result - 1) * divisor <= 2 * dividend < (2 * result + 1) * divisor

  (dividend + divisor / 2) / divisor
}

pub fn percent(share: Share) -> Text { nearest_percent(share, whole) }

// A percentage's second decimal is one ten-thousandth.
const percent_steps = 10_000

fn nearest_percent(parts: Size, out_of: Int) -> Text {
  steps = nearest(parts * percent_steps, out_of)
  if steps == 0 and parts > 0 { "less than 0.01%" } else { "{short_decimal(steps, 2)}%" }
}

// It has two decimals at most, or as many as it takes not to come out as 0%.
fn percent_rounded_down(parts: Size, out_of: Int) -> Text {
  require parts > 0

  var scaled = parts * percent_steps, places: Size = 2
  while scaled < out_of {
    scaled *= 10
    places += 1
  }

  "{short_decimal(scaled / out_of, places)}%"
}

pub fn how_related(related: Relatedness) -> Text {
  claim (result == "unrelated") == (related == :exactly(0))
  claim if related is :at_least(_) {
    result == "relatedness unknown" or result.starts_with("at least ")
  }

  match related {
    :exactly(share) => exactly_related(share, whole)
    :at_least(share) => at_least_related(share, whole)
  }
}

pub fn how_related_on_average(related: MeanRelatedness) -> Text {
  claim (result == "unrelated") == (related is :exactly(share) and share.total == 0)
  claim if related is :at_least(_) {
    result == "relatedness unknown" or result.starts_with("at least ")
  }

  match related {
    :exactly(share) => exactly_related(share.total, share.count * whole)
    :at_least(share) => at_least_related(share.total, share.count * whole)
  }
}

fn exactly_related(parts: Size, out_of: Int) -> Text {
  if parts == 0 { "unrelated" } else { "{nearest_percent(parts, out_of)} related" }
}

// A lower limit is rounded down, so that "at least" stays true.
fn at_least_related(parts: Size, out_of: Int) -> Text {
  if parts == 0 { return "relatedness unknown" }
  "at least {percent_rounded_down(parts, out_of)} related"
}

// The sentence that a plan's summary begins with.
pub fn headline(summary: Summary) -> Text {
  (is_single, these) = (summary.count == 1, "these {summary.count} crosses")
  if summary.relatedness is :at_least(share) and share.total == 0 {
    subject = if is_single { "relatedness of this cross" } else { "average relatedness of {these}" }
    return "The {subject} is unknown."
  }

  figure = how_related_on_average(summary.relatedness)
  if is_single { "This cross is {figure}." } else { "On average, {these} are {figure}." }
}

// Relatedness in whole percent, for a square of the grid. An exact half isn't rounded, since "13"
// would seem to break a limit of 12.5%.
pub fn how_related_briefly(related: Relatedness) -> Text {
  (units, rest) = (related.share() * 100 / whole, related.share() * 100 % whole)
  match related {
    :exactly(0) => "0"
    :exactly(_) if rest == whole / 2 => "{units}½"
    :exactly(_) if rest > whole / 2 => "{units + 1}"
    :exactly(_) => if units == 0 { "<1" } else { "{units}" }
    :at_least(0) => "?"
    :at_least(_) => if units == 0 { "<1+" } else { "{units}+" }
  }
}

// Bean weight is recorded in centigrams, and written in grams.
table decimal_places(measure: Measure) -> Size {
  :bean_weight => 2
  else         => 0
}

fn with_unit(measure: Measure, figure: Str) -> Text {
  match measure {
    :harvest => "{figure} kg/ha"
    :bean_weight => "{figure} g"
    else => figure
  }
}

pub fn number(measure: Measure, level: Level) -> Text { decimal(level, decimal_places(measure)) }

pub fn amount(measure: Measure, level: Level) -> Text { with_unit(measure, number(measure, level)) }

// A pair's average is exact, so one that falls between two levels takes one more decimal place.
pub fn average(measure: Measure, a: Level, b: Level) -> Text {
  if (a + b) % 2 == 0 { return amount(measure, (a + b) / 2) }
  tenths = (a + b) * 10 / 2
  with_unit(measure, decimal(tenths, decimal_places(measure) + 1))
}

// A plan's mean is rounded: to a whole kg/ha, a whole centigram, or a tenth of a point.
pub fn mean_amount(measure: Measure, level: Mean) -> Text {
  match measure {
    :harvest | :bean_weight => amount(measure, nearest(level.total, level.count))
    else => short_decimal(nearest(level.total * 10, level.count), 1)
  }
}

pub fn season(flowering: Flowering) -> Text { "{flowering.first.label} to {flowering.last.label}" }

// What follows "has", as in "One parent has …".
pub fn wanted(profile: Profile) -> Text { listed(profile.map(it => "*{quality_phrase(it)}*")) }

pub fn quality_phrase(quality: Quality) -> Text {
  match quality {
    :at_least(measure, level) => "{measure.label} of {amount(measure, level)} or more"
    :at_most(measure, level) => "{measure.label} of {amount(measure, level)} or less"
    :flowers_in(month) => "flowers in {month.label}"
    :descends_from(founder) => "{farm.name(founder)} ancestry"
    :free_of(founder) => "no {farm.name(founder)} ancestry"
    :fully_recorded => "fully recorded ancestry"
  }
}

pub fn sentence(clause: Clause) -> Text {
  match clause {
    :either_parent(profile) => "Either parent has {wanted(profile)}."
    :both_parents(profile) => "Both parents have {wanted(profile)}."
    :one_and_other(one, other) => "One parent has {wanted(one)}, and the other has {wanted(other)}."
    :related_at_most(0) => "The pair are *unrelated*."
    :related_at_most(limit) => "The pair are *at most {percent(share_of(limit))} related*."
    :flower_together(count) => "The pair *flower together for {count.with_noun("month")}* or more."
    :average_at_least(measure, level) =>
      "The pair's *average {measure.label} is {amount(measure, level)}* or more."
  }
}

pub fn ruling(verdict: Verdict) -> Text {
  match verdict {
    :permitted => "permitted"
    :unsure(at) => "unsure on clause {letter(at)}"
    :ruled_out(at) => "ruled out by clause {letter(at)}"
  }
}

// What a breeder should know before pollinating a cross.
pub fn concerns(register: Register, cross: Cross) -> List<Text> {
  claim result.has("Close kin") == match cross.relatedness {
    :exactly(share) | :at_least(share) => share * 100 >= 25 * whole
  }

  var found = List<Text>()
  for id in [cross.pair.first.id, cross.pair.second.id] {
    if register.retired.has(id) { found.push("{register.name(id)} is retired") }
  }

  if cross.verdict != :permitted { found.push(capitalized(ruling(cross.verdict))) }
  if cross.relatedness.is_close() { found.push("Close kin") }
  if cross.relatedness.is_flagged() { found.push("Unknown ancestry") }
  if shared_months(cross.pair.first, cross.pair.second).is_empty() {
    found.push("Never in flower together")
  }

  found
}
