import ./samples { pair_of }

test "percentages" {
  expect [0, whole / 64, whole / 16, whole / 8, whole].map(it => percent(it))
    == ["0%", "1.56%", "6.25%", "12.5%", "100%"]
}

test "a pair with unknown ancestry is never called unrelated, or given a bare figure" (
  share: Share,
) {
  words = how_related(:at_least(share))
  expect words == "relatedness unknown" or words.starts_with("at least ")
}

test "a figure is rounded to the nearest, and a lower limit downward" {
  expect how_related(:exactly(whole * 3 / 32)) == "9.38% related"
  expect how_related(:at_least(whole * 3 / 32)) == "at least 9.37% related"
  expect how_related_briefly(:exactly(whole * 3 / 16)) == "19"
  expect how_related_briefly(:at_least(whole * 3 / 16)) == "18+"
}

test "distant relatives never show as 0%" (parts: Share, halvings: u8) {
  share = max(1, parts >> (halvings % 40))
  for related in [Relatedness.exactly(share), :at_least(share)] {
    expect how_related_briefly(related) is not "0" | "0+" | "0½" | "?"
    expect how_related(related).bytes.any(it => it is '1'..='9')
  }
}

fn both_ways(related: Relatedness) -> Text {
  "{how_related_briefly(related)}: {how_related(related)}"
}

test both_ways {
  :exactly(0)             => "0: unrelated"
  :exactly(whole >> 15)   => "<1: less than 0.01% related"
  :exactly(whole >> 14)   => "<1: 0.01% related"
  :exactly(whole >> 8)    => "<1: 0.39% related"
  :exactly(whole >> 7)    => "1: 0.78% related"
  :exactly(whole / 8 - 1) => "12: 12.5% related"
  :exactly(whole / 8)     => "12½: 12.5% related"
  :exactly(whole / 8 + 1) => "13: 12.5% related"
  :exactly(whole * 9 / 8) => "112½: 112.5% related"
  :at_least(whole >> 20)  => "<1+: at least 0.00009% related"
  :at_least(whole >> 14)  => "<1+: at least 0.006% related"
  :at_least(whole >> 7)   => "<1+: at least 0.78% related"
  :at_least(whole / 8)    => "12+: at least 12.5% related"
}

test "amounts and averages" {
  expect amount(:harvest, 1700) == "1,700 kg/ha"
  expect amount(:bean_weight, 110) == "1.10 g"
  expect average(:bean_weight, 110, 125) == "1.175 g"
  expect average(:black_pod, 7, 8) == "7.5"
}

test "clauses read as sentences" {
  expect unstressed(sentence(:both_parents([
    :flowers_in(:may), :free_of(6), :at_most(:flavour, 4),
  ]))) == "Both parents have flowers in May, no Criollo ancestry and flavour of 4 or less."
  expect sentence(:flower_together(1)) == "The pair *flower together for 1 month* or more."
  expect sentence(:related_at_most(3)) == "The pair are *at most 18.75% related*."
  expect sentence(:related_at_most(0)) == "The pair are *unrelated*."
}

test "a figure that only rounds to 25% isn't close kin" {
  pair = pair_of("Bese", "Fofo")
  nearly = Cross { pair, relatedness: :exactly(whole / 4 - 1), verdict: :permitted }
  expect how_related(nearly.relatedness) == "25% related"
    and concerns(Register(), nearly).is_empty()
}
