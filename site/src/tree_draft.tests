import ./samples { inbred_line }
import ./wording

test read_level {
  :black_pod, " 9 "                   => 9
  :black_pod, "1"                     => 1
  :black_pod, "0"                     => none
  :black_pod, "10"                    => none
  :black_pod, "7.5"                   => none
  :black_pod, ""                      => none
  :harvest, "500"                     => 500
  :harvest, "499"                     => none
  :harvest, "3000"                    => 3000
  :harvest, "3,001"                   => none
  :harvest, "2,175.5"                 => none
  :harvest, "217,5"                   => none
  :harvest, "2.175"                   => none
  :harvest, ",750"                    => none
  :harvest, "1e3"                     => none
  :harvest, "99999999999999999999999" => none
  :bean_weight, "2"                   => 200
  :bean_weight, ".5"                  => 50
  :bean_weight, "1.3"                 => 130
  :bean_weight, "1,05"                => 105
  :bean_weight, "0.49"                => none
  :bean_weight, "2.01"                => none
  :bean_weight, "1.325"               => none
  :bean_weight, "0.132"               => none
  :bean_weight, "132"                 => none
  :bean_weight, "-1.3"                => none
  :bean_weight, "1.3."                => none
  :bean_weight, ""                    => none
}

test "every level can be typed as the page shows it" {
  for measure in Measure.all {
    for level in measure.lowest..=measure.highest {
      expect read_level(measure, wording.number(measure, level)) == level
    }
  }
}

test "an empty draft lacks everything but its parents" {
  expect Draft {}.problems(Register(), 32).keys()
    == [Field.name] + Measure.all.map(it => Field.score(it)) + [Field.first_month, :last_month]
}

test "a parent has to be on record before its seedling" {
  register = inbred_line(3)
  draft = Draft {
    mother: Identity.of(register, 32),
    father: Identity.of(register, each(33, 34, 99)),
  }

  problems = draft.problems(register, 33)
  expect problems.has(:father) and not problems.has(:mother)
}

// S3 comes from S1 and S2, and S1 from Sika and Kete.
test "a parent isn't taken for one with the same record and another line" {
  var register = inbred_line(3)
  draft = Draft { mother: Identity.of(register, 34), father: Identity.of(register, 26) }
  s1 = copy register.added[0]
  (changed, is_refused) = each(
    (Added { ..s1, name: "Other" }, true),
    (Added { ..s1, parents: Parents { ..s1.parents, mother: :unknown } }, true),
    (Added { ..s1, tree: Tree { ..s1.tree, flavour: 1 } }, false),
  )

  register.amend(changed)
  register.retire(34)
  register.rescore(Tree { ..samples.named("Sika"), flavour: 1 })
  problems = draft.problems(register, 35)
  expect problems.has(:mother) == is_refused and not problems.has(:father)
}
