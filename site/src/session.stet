// The breeder's work, and all that follows from it.
import ./farm
import ./presets
import ./rules/survey { survey, tally }
import ./rules/verdict { Rule }

pub var rules = List.filled_by(presets.hardy_and_heavy.size, id => Rule {
  id,
  clause: presets.hardy_and_heavy[id],
})

pub live pedigree = farm.records
pub live crosses = survey(@rules, @pedigree, farm.orchard)
pub live totals = tally(@crosses)
