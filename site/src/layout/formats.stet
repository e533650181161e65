// The two shapes in which a plate is laid out, and the scale that each allows.
import ../rules/scale { Demand, Room, Scale }
import ../rules/bird { Bird }
import ../rules/traits { Standard }

// `width` is that of the content, inside the margins.
pub table Format | label: Str | width: F64 | margin: F64 | flight_columns: Int {
  print          | "Print"    | 700.0      | 34.0        | 2
  phone          | "Phone"    | 358.0      | 16.0        | 1
}

const gutter = 14.0

pub fn Format.outer_width(self) -> F64 { @width + 2.0 * @margin }

pub fn Format.column_width(self, columns: Int) -> F64 { (@width + gutter) / F64(columns) - gutter }

// Where a column starts in a row of `count`, which is centered if it isn't full.
pub fn Format.column_left(self, column: Int, count: Int, columns: Int) -> F64 {
  (F64(column) + F64(columns - count) / 2.0) * (@column_width(columns) + gutter)
}

pub fn Format.bird_columns(self, birds: Int) -> Int {
  if self == :phone or birds <= 2 or birds == 4 { 2 } else { 3 }
}

const longest_bird = 280.0

// The scale for a whole plate. A tenth of a centimeter is a millimeter.
pub fn Format.scale_for(self, birds: [Bird], shows_flight: Bool) -> Scale {
  // A figure and its perch can be a little wider than the bird is long.
  length_room = room(min(@column_width(@bird_columns(birds.size)) / 1.04, longest_bird))
  span_room = room(@column_width(@flight_columns))
  spans = if shows_flight { demands(birds, :wingspan, span_room) } else { [] }
  Scale.fitting(demands(birds, :length, length_room) + spans)
}

fn room(width: F64) -> Room {
  Room(width.floor().to_int() else panic("a column has no width"))
}

fn demands(birds: [Bird], measure: Standard, available: Room) -> List<Demand> {
  ranges = birds.filter_map(bird => bird.drawn().range(measure))
  ranges.map(range => Demand { millimeters: range.middle(), room: available })
}
