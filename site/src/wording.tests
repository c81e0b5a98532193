import ./samples { pair_of }

test "percentages" {
  expect [0, whole / 64, whole / 16, whole / 8, whole].map(it => percent(it))
    == ["0%", "1.56%", "6.25%", "12.5%", "100%"]
}

test "a pair with unknown ancestry is never called unrelated, or given a bare figure" (
  share: Share,
) {
  words = how_related(:at_least(share))
  expect words == "relatedness unknown" or words.starts_with("at least ")
}

test "a figure is rounded to the nearest, and a lower limit downward" {
  expect how_related(:exactly(whole * 3 / 32)) == "9.38% related"
  expect how_related(:at_least(whole * 3 / 32)) == "at least 9.37% related"
  expect how_related_briefly(:exactly(whole * 3 / 16)) == "19"
  expect how_related_briefly(:at_least(whole * 3 / 16)) == "18+"
}

test "distant relatives never show as 0%" (parts: Share, halvings: u8) {
  share = max(1, parts >> (halvings % 40))
  for related in [Relatedness.exactly(share), :at_least(share)] {
    expect how_related_briefly(related) is not "0" | "0+" | "0½" | "?"
    expect how_related(related).bytes.any(it => it is '1'..='9')
  }
}

fn both_ways(related: Relatedness) -> Text {
  "{how_related_briefly(related)}: {how_related(related)}"
}

test both_ways {
  :exactly(0)             => "0: unrelated"
  :exactly(whole >> 15)   => "<1: less than 0.01% related"
  :exactly(whole >> 14)   => "<1: 0.01% related"
  :exactly(whole >> 8)    => "<1: 0.39% related"
  :exactly(whole >> 7)    => "1: 0.78% related"
  :exactly(whole / 8 - 1) => "12: 12.5% related"
  :exactly(whole / 8)     => "12½: 12.5% related"
  :exactly(whole / 8 + 1) => "13: 12.5% related"
  :exactly(whole * 9 / 8) => "112½: 112.5% related"
  :at_least(whole >> 20)  => "<1+: at least 0.00009% related"
  :at_least(whole >> 14)  => "<1+: at least 0.006% related"
  :at_least(whole >> 7)   => "<1+: at least 0.78% related"
  :at_least(whole / 8)    => "12+: at least 12.5% related"
}

test "amounts and averages" {
  expect amount(:harvest, 1700) == "1,700 kg/ha"
  expect amount(:bean_weight, 110) == "1.10 g"
  expect average(:bean_weight, 110, 125) == "1.175 g"
  expect average(:black_pod, 7, 8) == "7.5"
  expect average(:bean_weight, 95, 105) == "1.00 g"
  expect average(:harvest, 999, 1000) == "999.5 kg/ha"
  expect number(:harvest, 1700) == "1,700" and number(:bean_weight, 50) == "0.50"
}

test "clauses read as sentences" {
  expect unstressed(sentence(:both_parents([
    :flowers_in(:may), :free_of(6), :at_most(:flavour, 4),
  ]))) == "Both parents have flowers in May, no Criollo ancestry and flavour of 4 or less."
  expect sentence(:flower_together(1)) == "The pair *flower together for 1 month* or more."
  expect sentence(:related_at_most(3)) == "The pair are *at most 18.75% related*."
  expect sentence(:related_at_most(0)) == "The pair are *unrelated*."
}

test "a figure that only rounds to 25% isn't close kin" {
  pair = pair_of("Bese", "Fofo")
  nearly = Cross { pair, relatedness: :exactly(whole / 4 - 1), verdict: :permitted }
  expect how_related(nearly.relatedness) == "25% related"
    and concerns(Register(), nearly).is_empty()
}

fn headline_of(figures: [Relatedness]) -> Text? {
  pair = pair_of("Sika", "Kete")
  crosses = figures.map(relatedness => Cross { pair, relatedness, verdict: :permitted })
  headline(try Summary.of(crosses))
}

test headline_of {
  []                                  => none
  [:exactly(whole * 7 / 64)]          => "This cross is 10.94% related."
  [:exactly(0)]                       => "This cross is unrelated."
  [:at_least(whole * 3 / 32)]         => "This cross is at least 9.37% related."
  [:at_least(0)]                      => "The relatedness of this cross is unknown."
  [:exactly(0), :exactly(0)]          => "On average, these 2 crosses are unrelated."
  [:exactly(0), :exactly(whole / 32)] => "On average, these 2 crosses are 1.56% related."
  [:exactly(0), :exactly(1)]          => "On average, these 2 crosses are less than 0.01% related."
  [:exactly(0), :at_least(0)]         => "The average relatedness of these 2 crosses is unknown."
  [:exactly(whole / 8), :at_least(0)] => "On average, these 2 crosses are at least 6.25% related."
}

// The words for one figure, averaged with unrelated crosses.
fn spread_over(count: Size, related: Relatedness) -> Text {
  share = Mean { total: related.share(), count }
  how_related_on_average(if related.is_flagged() { :at_least(share) } else { :exactly(share) })
}

// None of these means is a whole number of parts, so rounding to one first would show.
test spread_over {
  5, :exactly(whole / 32)     => "0.63% related"  // It's just 0.625%.
  5, :at_least(whole / 4)     => "at least 5% related"
  5, :at_least(whole / 4 - 1) => "at least 4.99% related"
  3, :exactly(whole / 2)      => "16.67% related"
  3, :at_least(whole / 2)     => "at least 16.66% related"
  12, :at_least(1)            => "at least 0.00000000003% related"
}

test "the mean of equal figures reads as one of them does" (related: Relatedness) {
  for count in 2..=12 {
    expect headline_of(List.filled(count, related))
      == if related == :at_least(0) {
        "The average relatedness of these {count} crosses is unknown."
      } else {
        "On average, these {count} crosses are {how_related(related)}."
      }
  }
}

fn mean_of(measure: Measure, total: Size, count: Size) -> Text {
  mean_amount(measure, Mean { total, count })
}

test mean_of {
  :black_pod, 60, 10     => "6"
  :black_pod, 25, 4      => "6.3"
  :swollen_shoot, 37, 6  => "6.2"
  :flavour, 179, 20      => "9"
  :harvest, 7250, 4      => "1,813 kg/ha"
  :harvest, 7249, 4      => "1,812 kg/ha"
  :harvest, 1999, 2      => "1,000 kg/ha"
  :bean_weight, 1200, 10 => "1.20 g"
  :bean_weight, 201, 2   => "1.01 g"  // As a float, 1.005 would round down.
  :bean_weight, 469, 4   => "1.17 g"
}
