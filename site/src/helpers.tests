import ./grid { Spot }

// The spot that has a name such as "C4".
pub fn spot(label: Str) -> Spot {
  row = label[1..].to_int() else panic("not the name of a spot")
  Spot { x: Int(label[0] - 'A'), y: row - 1 }
}
