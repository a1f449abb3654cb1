// The invented wetland, as it is before anyone builds in it.
import ./grid { Cell }

// Ground and water are both measured in steps above the river's bed.
pub type Height = Int where 0 <= it <= 4

pub table Ground | label: Str      | height: Height | symbol: u8 {
  lake           | "Lake"          | 0              | 'L'
  sea            | "Sea"           | 0              | 'S'
  river          | "River"         | 0              | '~'
  creek          | "Shallow creek" | 1              | '-'
  marsh          | "Reed marsh"    | 2              | 'm'
  flat           | "Grassy flat"   | 3              | '.'
  rise           | "Stony rise"    | 4              | '^'
}

// Water can only cover ground that's lower than its level.
pub table Level | label: Str   | height: Height {
  drought       | "Drought"    | 1
  low           | "Low water"  | 2
  high          | "High water" | 3
  flood         | "Flood"      | 4
}

const chart = """
  ^ ^ ^ ^ ^ ^ . m m m m m . ^ ^ ^ ^ ^ ^ . S
   . ^ ^ ^ . . m m m m m m m . ^ ^ ^ . . S S
  L L . . - - - m ^ ^ m m m - - - . . . S S
   L L - - . ^ - - - - - - - ^ ^ - - . . S S
  L L L . ^ ^ ^ ^ ^ ^ ^ ^ ^ ^ ^ ^ . - . . S
   L L ~ ~ ~ ^ ^ ^ ~ ~ ~ ~ ^ ^ ^ ^ . - . S S
  L L . . . ~ ^ ^ ~ . . . ~ ^ ^ ^ ~ ~ ~ S S
   L . ^ . ~ ^ ^ ^ ~ . . . ~ ^ ^ ~ . . . S S
  . ^ ^ . ~ . ^ ^ ~ . m . ~ ^ ^ ^ ~ . . . S
   ^ ^ . . ~ . . ~ . m m . ~ . . ~ . ^ . S S
  ^ ^ ^ . . ~ ~ ~ m m . . m ~ ~ ~ . ^ ^ . S
   ^ ^ ^ . . . . m . . ^ . . . . . ^ ^ ^ . S
  ^ ^ ^ ^ ^ ^ . . . ^ ^ ^ ^ . . ^ ^ ^ ^ . S
  """

const grounds: List<Ground> =
  chart.bytes.filter_map(symbol => Ground.all.first_where(ground => ground.symbol == symbol))

// The water and the eels both come in here, at the far side of the lake.
pub const inlet: Cell = grid.cell_at(0, 4)

pub fn ground_at(cell: Cell) -> Ground { grounds[cell] }

expect grounds.size == grid.cell_count
expect ground_at(inlet) == :lake
