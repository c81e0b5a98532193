import random
import ./random_work { random_work }
import ./register { Register }
import ./samples { work_in_backup }

// A backup as the page first wrote them, which has to go on opening.
const sample = """
  \{"cocoa_crossing_backup":\{"rules":[
    \{"id":1,"clause":\{"related_at_most":2},"is_on":false},
    \{"id":0,"clause":\{"one_and_other":[[\{"descends_from":6}],[\{"at_least":["harvest",1700]}]]},"is_on":true}],
  "findings":[\{"gap":\{"tree":27,"role":"father"},"parent":20}],
  "plan":\{"places":2,"crosses":[\{"older":19,"younger":30},\{"older":17,"younger":18}]}}}
  """

test "a backup has all the work, in its order" {
  work = read(sample) else panic("it's a backup")
  no_records = ",\"register\":{json.encode(Register())}"
  expect write(work).replace(no_records, "") == sample.replace("\n", "").replace(" ", "")
  expect work.rules.map(rule => (rule.id, rule.is_on)) == [(1, false), (0, true)]
  expect (work.findings.size, work.plan.places, work.plan.crosses.size) == (1, 2, 2)
}

test "other files are refused, even those that would pass for blank work" {
  expect read(each("", "\{}", "[]", "null", `{"name":"cocoa"}`, `{"rules":[]}`)) is none
}

test "a backup that's cut short anywhere is refused" {
  for size in 0..sample.size { expect read(sample[..size]) is none }
}

fn is_read_with(part: Str, replacement: Str) -> Bool {
  if not sample.contains(part) { panic("the sample has this part") }
  read(sample.replace(part, replacement)) is not none
}

test is_read_with {
  `"parent":20`, `"parent":21`             => true
  `"parent":20`, `"parent":26`             => false  // It's of Wawa's own generation.
  `"tree":27`, `"tree":30`                 => false  // Kete's father is on record.
  `"descends_from":6`, `"descends_from":8` => false  // Pra isn't a founder.
  `[{"descends_from":6}]`, `[]`            => false
  `"id":1`, `"id":0`                       => false
  `"older":17`, `"older":15`               => false  // Afram no longer stands.
  `17,"younger":18`, `19,"younger":30`     => false
  `"places":2`, `"places":1`               => false
  `"places":2`, `"places":13`              => false
  `"findings"`, `"findinfs"`               => false  // It would open with no named parents.
  `"is_on":false`, `"is_om":false`         => false  // It would open with the clause switched on.
}

test "a damaged backup opens only as work that would load if it were saved" (seed: u32, digit: u8) {
  var rng = random.new(seed)
  text = write(random_work(edit rng))
  digits = List.filled_by(text.size, at => at).filter(at => text[at].is_digit())
  at = digits[rng.below(digits.size)]
  damaged = "{text[..at]}{digit % 10}{text[at + 1..]}"
  expect read(damaged) == json.try_decode<Workspace>(work_in_backup(damaged))
}
