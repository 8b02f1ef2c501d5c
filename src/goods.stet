import ./money { Price }

// `cost` is what the wholesaler charges, to the player and to robots alike.
pub table Good | plural: Str | cost: Price {
  pencil       | "pencils"   | 0.50
  eraser       | "erasers"   | 0.60
  notebook     | "notebooks" | 1.20
  ruler        | "rulers"    | 0.90
  stapler      | "staplers"  | 2.00
}

pub fn Good.counted(self, count: Int) -> Text { count.with_noun(@name, @plural) }
