import random
import ./random_work { random_work }
import ./register { Register }
import ./samples { work_in_backup }

// A backup as the page first wrote them, which has to go on opening.
const sample = """
  \{"cocoa_crossing_backup":\{"rules":[
    \{"id":1,"clause":\{"related_at_most":2},"is_on":false},
    \{"id":0,"clause":\{"one_and_other":[[\{"descends_from":6}],[\{"at_least":["harvest",1700]}]]},"is_on":true}],
  "findings":[\{"gap":\{"tree":27,"role":"father"},"parent":20}],
  "plan":\{"places":2,"crosses":[\{"older":19,"younger":30},\{"older":17,"younger":18}]}}}
  """

test "a backup has all the work, in its order" {
  work = read(sample) else panic("it's a backup")
  no_records = ",\"register\":{json.encode(Register())}"
  expect write(work).replace(no_records, "") == sample.replace("\n", "").replace(" ", "")
  expect work.rules.map(rule => (rule.id, rule.is_on)) == [(1, false), (0, true)]
  expect (work.findings.size, work.plan.places, work.plan.crosses.size) == (1, 2, 2)
}

test "other files are refused, even those that would pass for blank work" {
  expect read(each("", "\{}", "[]", "null", `{"name":"cocoa"}`, `{"rules":[]}`)) is none
}

test "a backup that's cut short anywhere is refused" {
  for size in 0..sample.size { expect read(sample[..size]) is none }
}

test "a damaged backup opens only as work that would load if it were saved" (seed: u32, digit: u8) {
  var rng = random.new(seed)
  text = write(random_work(edit rng))
  digits = List.filled_by(text.size, at => at).filter(at => text[at].is_digit())
  at = digits[rng.below(digits.size)]
  damaged = "{text[..at]}{digit % 10}{text[at + 1..]}"
  expect read(damaged) == json.try_decode<Workspace>(work_in_backup(damaged))
}
