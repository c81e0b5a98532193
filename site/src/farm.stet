// The farm's records. Every tree, parent and figure here is made up.
import ./rules/pedigree { Parent, Parents, Pedigree, TreeId }
import ./rules/tree { Flowering, Level, Month, Tree }

// Founders are named for their wild populations, the first crosses for Ghana's rivers, and the
// orchard's trees for Adinkra symbols. Parents are listed before their seedlings.
table Entry | label: Str  | generation: Size | mother: Str | father: Str {
  amelonado | "Amelonado" | 0                | "wild"      | "wild"
  nanay     | "Nanay"     | 0                | "wild"      | "wild"
  scavina   | "Scavina"   | 0                | "wild"      | "wild"
  iquitos   | "Iquitos"   | 0                | "wild"      | "wild"
  parinari  | "Parinari"  | 0                | "wild"      | "wild"
  guiana    | "Guiana"    | 0                | "wild"      | "wild"
  criollo   | "Criollo"   | 0                | "wild"      | "wild"
  purus     | "Purús"     | 0                | "wild"      | "wild"
  pra       | "Pra"       | 1                | "amelonado" | "nanay"
  volta     | "Volta"     | 1                | "amelonado" | "scavina"
  densu     | "Densu"     | 1                | "nanay"     | "iquitos"
  tano      | "Tano"      | 1                | "scavina"   | "parinari"
  offin     | "Offin"     | 1                | "iquitos"   | "guiana"
  birim     | "Birim"     | 1                | "parinari"  | "criollo"
  ankobra   | "Ankobra"   | 1                | "criollo"   | "purus"
  afram     | "Afram"     | 1                | "purus"     | "unknown"
  denkyem   | "Denkyem"   | 2                | "pra"       | "volta"
  akoma     | "Akoma"     | 2                | "volta"     | "densu"
  aya       | "Aya"       | 2                | "volta"     | "densu"
  bese      | "Bese"      | 2                | "pra"       | "tano"
  fofo      | "Fofo"      | 2                | "tano"      | "offin"
  mako      | "Mako"      | 2                | "offin"     | "birim"
  nsaa      | "Nsaa"      | 2                | "birim"     | "ankobra"
  owia      | "Owia"      | 2                | "offin"     | "afram"
  sankofa   | "Sankofa"   | 3                | "denkyem"   | "bese"
  dua       | "Dua"       | 3                | "denkyem"   | "akoma"
  sika      | "Sika"      | 3                | "aya"       | "fofo"
  wawa      | "Wawa"      | 3                | "bese"      | "unknown"
  tabono    | "Tabono"    | 3                | "aya"       | "mako"
  nsoroma   | "Nsoroma"   | 3                | "fofo"      | "nsaa"
  kete      | "Kete"      | 3                | "mako"      | "nsaa"
  hene      | "Hene"      | 3                | "unknown"   | "unknown"
}

const parents: Map<TreeId, Parents> = Map.of(
  Entry.all,
  it => (TreeId(Int(it)), Parents { mother: parent(it.mother), father: parent(it.father) }),
)

pub const records: Pedigree =
  Pedigree.of(parents) else panic("parents are listed before their seedlings")

pub const all_ids: List<TreeId> = Entry.all.map(entry => Int(entry))
pub const founders: List<TreeId> = all_ids.filter(id => generation(id) == 0)

// The orchard's original trees and figures. Their scores are for black pod, swollen shoot, yield,
// bean weight and flavour, in that order.
pub const orchard: List<Tree> = [
  scored(:denkyem, (4, 3, 1900, 105, 6), :march, :july),
  scored(:akoma, (8, 5, 1450, 110, 5), :april, :august),
  scored(:aya, (5, 7, 1850, 125, 4), :may, :september),
  scored(:bese, (7, 4, 1300, 100, 7), :march, :june),
  scored(:fofo, (9, 6, 1150, 95, 6), :april, :september),
  scored(:mako, (5, 8, 1750, 135, 7), :june, :october),
  scored(:nsaa, (3, 5, 1700, 150, 9), :february, :june),
  scored(:owia, (7, 7, 1400, 120, 6), :may, :august),
  scored(:sankofa, (7, 4, 1550, 110, 7), :may, :september),
  scored(:dua, (4, 6, 2250, 115, 4), :april, :july),
  scored(:sika, (8, 7, 2050, 115, 5), :march, :august),
  scored(:wawa, (5, 3, 2100, 130, 6), :april, :august),
  scored(:tabono, (6, 9, 1600, 125, 5), :october, :february),
  scored(:nsoroma, (8, 5, 1250, 120, 8), :march, :july),
  scored(:kete, (4, 6, 1800, 145, 8), :april, :august),
  scored(:hene, (7, 8, 1350, 90, 5), :november, :april),
]

pub fn has(id: TreeId) -> Bool { id < all_ids.size }

pub proof fn the_records_list_only_the_farm() {
  claim every id: TreeId {
    if records.lists(id) { has(id) }
  }
}

pub fn name(id: TreeId) -> Str { Entry.all[id].label }

// The founders are generation 0.
pub fn generation(id: TreeId) -> Size { Entry.all[id].generation }

// One of the orchard's trees as it was first recorded, even if it's since been corrected or
// retired.
pub fn original_tree(id: TreeId) -> Tree? { orchard.first_where(it => it.id == id) }

pub fn id_of(tree_name: Str) -> TreeId {
  Entry.all.find_where(entry => entry.label == tree_name) else panic("no tree has this name")
}

fn parent(word: Str) -> Parent {
  match word {
    "wild" => :wild
    "unknown" => :unknown
    else => :tree(Int(Entry.from_name(word) else panic("every named parent is listed")))
  }
}

fn scored(
  entry: Entry,
  levels: (Level, Level, Level, Level, Level),
  first: Month,
  last: Month,
) -> Tree {
  (black_pod, swollen_shoot, harvest, bean_weight, flavour) = levels
  flowering = Flowering { first, last }
  Tree { id: Int(entry), black_pod, swollen_shoot, harvest, bean_weight, flavour, flowering }
}
