import ./samples { edited, inbred_line }

test "added trees come last, in their order, until there are sixteen" {
  register = inbred_line(3)
  expect register.standing()[15..].map(it => register.name(it.id)) == ["Hene", "S1", "S2", "S3"]
  expect inbred_line(15).next_id() == 47 and inbred_line(16).next_id() is none
}

test "any tree that was on record earlier can be a parent" {
  expect inbred_line(3).possible_parents(33) == farm.all_ids + [32]
}

fn is_read_with(part: Str, replacement: Str) -> Bool {
  var register = inbred_line(2)
  register.rescore(Tree { ..samples.named("Dua"), harvest: 1699 })
  register.rescore(Tree { ..samples.named("Aya"), flavour: 1 })
  register.retire(20)
  json.try_decode<Register>(edited(json.encode(register), part, replacement)) is not none
}

test is_read_with {
  `"S2"`, `"S 2"`                                => true
  `"S2"`, `"S2 "`                                => false
  `"S2"`, `""`                                   => false
  `"S2"`, `"s1"`                                 => false
  `"S2"`, `"PRA"`                                => false
  `"S2"`, `"wild"`                               => false
  `"S2"`, `"ABCDEFGHIJKLMNOPQ"`                  => false
  `{"tree":26}`, `"unknown"`                     => true
  `{"tree":26}`, `{"tree":30}`                   => true  // Kete is both parents.
  `{"tree":26}`, `"wild"`                        => false
  `{"tree":26}`, `{"tree":32}`                   => false  // S1 is its own mother.
  `{"tree":26}`, `{"tree":33}`                   => false
  `"id":33`, `"id":90`                           => true  // The trees between them were removed.
  `"id":33`, `"id":32`                           => false
  `"id":32`, `"id":31`                           => false
  `32}},"tree":{"id":33`, `40}},"tree":{"id":90` => false  // S2's father is missing.
  `"harvest":2175`, `"harvest":3000`             => true
  `"harvest":2175`, `"harvest":3001`             => false
  `"bean_weight":132`, `"bean_weight":49`        => false
  `"flavour":7`, `"flavour":0`                   => false
  `1699`, `500`                                  => true
  `1699`, `499`                                  => false
  `1699`, `2250`                                 => false  // These are Dua's original figures.
  `"id":25`, `"id":18`                           => false  // Aya is corrected twice.
  `"id":25`, `"id":8`                            => false  // Pra has no figures.
  `"id":25`, `"id":32`                           => false
  `[20]`, `[33,20]`                              => true
  `[20]`, `[20,20]`                              => false
  `[20]`, `[8]`                                  => false
  `[20]`, `[34]`                                 => false
  `[20]`, `[16,17,18,19,20,21,22,23,24,25,26,27,28,29,30,31]` => true
  `[20]`, `[16,17,18,19,20,21,22,23,24,25,26,27,28,29,30,31,32]` => false
}

data Unchecked is Json { added: List<Added> }

test "a seventeenth tree isn't read" {
  full = inbred_line(16).added
  extra = Added { ..full[15], name: "S17", tree: Tree { ..full[15].tree, id: 48 } }
  expect json.try_decode<Register>(json.encode(Unchecked { added: full })) is not none
  expect json.try_decode<Register>(json.encode(Unchecked { added: full + [extra] })) is none
}
