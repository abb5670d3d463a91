// Who the jays are.
import ../rules/acorns { JayId, jay_count }

pub const names: [Str; jay_count] = [
  "Bramble", "Moss", "Pip", "Sorrel", "Tansy", "Juniper", "Fennel", "Hazel", "Burdock", "Clover",
  "Teasel", "Yarrow",
]

// `slyness` is the chance that a jay takes an opportunity to spy or steal. `care` is how many spots
// it compares before it hides an acorn.
pub table Temper | title: Str        | slyness: F64 | care: Int {
  steady         | "a steady worker" | 0.15         | 4
  sly            | "a born thief"    | 0.7          | 4
  wary           | "a worrier"       | 0.1          | 12
  careless       | "a scatterbrain"  | 0.3          | 1
}

pub fn temper_of(jay: JayId) -> Temper { Temper.all[jay % Temper.all.size] }
