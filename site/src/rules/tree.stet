// What's recorded about a tree in the orchard, whether it stands or is retired.
import ./pedigree { TreeId }

// A measurement, in the steps that its Measure is recorded in.
pub type Level = Int where 0 <= it <= 10_000

// A `good` level is the one that a breeder would usually ask for. Bean weight is in centigrams.
pub table Measure | label: Str                | lowest: Level | highest: Level | step: Level | good: Level {
  black_pod       | "black pod resistance"    | 1             | 9              | 1           | 7
  swollen_shoot   | "swollen shoot tolerance" | 1             | 9              | 1           | 6
  harvest         | "yield"                   | 500           | 3000           | 50          | 1700
  bean_weight     | "bean weight"             | 50            | 200            | 5           | 110
  flavour         | "flavour"                 | 1             | 9              | 1           | 7
}

pub fn Measure.allows(self, level: Level) -> Bool { @lowest <= level <= @highest }

pub table Month | label: Str {
  january       | "January"
  february      | "February"
  march         | "March"
  april         | "April"
  may           | "May"
  june          | "June"
  july          | "July"
  august        | "August"
  september     | "September"
  october       | "October"
  november      | "November"
  december      | "December"
}

fn Month.previous(self) -> Month { Month.all[(Int(self) + 11) % 12] }

// The months that a tree flowers in, with both ends included. They may run over the new year.
pub data Flowering { first: Month, last: Month }

pub fn Flowering.has(self, month: Month) -> Bool {
  // A month is included if, counting on from the first, it comes no later than the last.
  spec span = (Int(@last) - Int(@first)).floor_mod(12)
  claim result == ((Int(month) - Int(@first)).floor_mod(12) <= span)

  (has_begun, has_not_ended) = (Int(month) >= Int(@first), Int(month) <= Int(@last))
  if Int(@first) <= Int(@last) { has_begun and has_not_ended } else { has_begun or has_not_ended }
}

pub data Tree {
  key id: TreeId,
  black_pod: Level,
  swollen_shoot: Level,
  harvest: Level,
  bean_weight: Level,
  flavour: Level,
  flowering: Flowering,
}

pub fn Tree.level(self, measure: Measure) -> Level {
  match measure {
    :black_pod => @black_pod
    :swollen_shoot => @swollen_shoot
    :harvest => @harvest
    :bean_weight => @bean_weight
    :flavour => @flavour
  }
}

// The months in which both trees are in flower, in the order that they come.
pub fn shared_months(a: Tree, b: Tree) -> List<Month> {
  claim every month: Month {
    result.has(month) == (a.flowering.has(month) and b.flowering.has(month))
  }

  claim result.size == Month.all.count(month => a.flowering.has(month) and b.flowering.has(month))
  claim is_in_spells(result)

  from_start_of_spell(Month.all.filter(month => a.flowering.has(month) and b.flowering.has(month)))
}

// A month that carries on a spell comes straight after the month before it. Only a spell that lasts
// all year has no start.
spec fn is_in_spells(months: [Month]) -> Bool {
  (every month: Month { months.has(month) }) or every at, month in months {
    every earlier in months {
      if (Int(earlier) + 1) % 12 == Int(month) { at > 0 and months[at - 1] == earlier }
    }
  }
}

// Takes months that are listed from January on.
fn from_start_of_spell(months: [Month]) -> List<Month> {
  proved require every later in 0..months.size {
    every earlier in 0..later { Int(months[earlier]) < Int(months[later]) }
  }

  claim is_permutation(result, months)
  claim is_in_spells(result)

  start = months.find_where(month => not months.has(month.previous())) else {
    prove every month: Month {
      if months.has(month) { months.has(month.previous()) }
    }

    return months
  }

  months[start..] + months[..start]
}
