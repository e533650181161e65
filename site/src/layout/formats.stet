// The two shapes in which a plate is laid out, and the scale that each allows.
import ../rules/scale { Demand, Room, Scale }
import ../rules/species { Species }

// `width` is that of the content, inside the margins.
pub table Format | label: Str | width: F64 | margin: F64 {
  print          | "Print"    | 700.0      | 34.0
  phone          | "Phone"    | 358.0      | 16.0
}

pub const gutter = 14.0

pub fn Format.column_width(self, columns: Int) -> F64 { (@width + gutter) / F64(columns) - gutter }

// Where a column starts in a row of `count`, which is centered if it isn't full.
pub fn Format.column_left(self, column: Int, count: Int, columns: Int) -> F64 {
  (F64(column) + F64(columns - count) / 2.0) * (@column_width(columns) + gutter)
}

pub fn Format.bird_columns(self, birds: Int) -> Int {
  if self == :phone or birds <= 2 or birds == 4 { 2 } else { 3 }
}

const longest_bird = 280

// The scale for a whole plate. A tenth of a centimeter is a millimeter.
pub fn Format.scale_for(self, birds: [Species]) -> Scale {
  // A figure and its perch can be a little wider than the bird is long.
  room = Room((@column_width(@bird_columns(birds.size)) / 1.04).to_int_clamped(1, longest_bird))
  var demands = List<Demand>()
  for bird in birds {
    if bird.range(:length) is some(length) {
      demands.push(Demand { millimeters: length.high, room })
    }
  }

  Scale.fitting(demands)
}
