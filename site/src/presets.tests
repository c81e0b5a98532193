import ./workspace { Workspace }

test "a ready-made list is nobody's own work, whatever its ids, until it's changed in any way" {
  rules = Workspace.starting_with(Goal.all[each(0..Goal.all.size)].clauses()).rules
  expect not is_own_work(rules)
  expect not is_own_work(rules.map(rule => Rule { ..rule, id: 9 - rule.id }))
  expect is_own_work(rules + [Rule { id: 9, clause: :flower_together(3) }])
  for at, rule in rules {
    (before, after) = (rules[..at], rules[at + 1..])
    expect is_own_work(before + after)
    expect is_own_work(before + [Rule { ..rule, is_on: false }] + after)
    expect is_own_work(before + [Rule { ..rule, clause: :flower_together(6) }] + after)
    if at > 0 { expect is_own_work([rule] + before + after) }
  }
}
