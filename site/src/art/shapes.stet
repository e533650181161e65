// Colored polygons.
import colors
import ../rules/looks { Color }
import ./geometry { Bounds, Point, bounds_of }

// A color, as 0xRRGGBB.
pub type Paint = Int

pub const ink = 0x26302b
pub const paper = 0xfffdf7

pub data Shape { points: List<Point>, fill: Paint?, edge: Paint? = none }

pub const edge_width = 0.6

// A color that isn't recorded is left as bare canvas, which matches none of the others.
pub table paint_of(color: Color?) -> Paint {
  none          => 0xe4ddcc
  some(:black)  => 0x2b2b2e
  some(:gray)   => 0x9a9fa3
  some(:white)  => 0xffffff
  some(:brown)  => 0x94724f
  some(:rufous) => 0xb85f32
  some(:buff)   => 0xe6c795
  some(:olive)  => 0x858552
  some(:green)  => 0x2f6b4f
  some(:yellow) => 0xeebb22
  some(:orange) => 0xee8426
  some(:red)    => 0xcf352b
  some(:pink)   => 0xe59f98
  some(:blue)   => 0x6789b3
}

// Moves `from` toward `to` by `percent`.
pub fn mix(from: Paint, to: Paint, percent: Int) -> Paint {
  [16, 8, 0].sum(shift => {
    (a, b) = ((from >> shift) & 0xff, (to >> shift) & 0xff)
    ((a * (100 - percent) + b * percent) / 100) << shift
  })
}

pub fn filled(take points: List<Point>, fill: Paint) -> Shape { Shape { points, fill } }

// A darker edge keeps a white bird from vanishing into the paper.
pub fn outlined(take points: List<Point>, fill: Paint) -> Shape {
  Shape { points, fill, edge: mix(fill, ink, 55) }
}

pub fn Shape.moved(self, offset: Point) -> Shape {
  Shape { points: @points.map(point => point.plus(offset)), fill: @fill, edge: @edge }
}

pub fn Shape.scaled(self, factor: F64) -> Shape {
  Shape { points: @points.map(point => point.times(factor)), fill: @fill, edge: @edge }
}

pub fn extent(shapes: [Shape]) -> Bounds { bounds_of(shapes.flat_map(shape => shape.points)) }

// The shape as the `points` of an SVG polygon.
pub fn Shape.points_text(self) -> Text {
  @points.map(point => "{point.x.to_fixed(2)},{point.y.to_fixed(2)}").join(" ")
}

pub fn color(chosen: Paint?) -> colors.Color {
  paint = chosen else return colors.rgb(0, 0, 0).with_alpha(0)
  colors.rgb(u8.wrap(paint >> 16), u8.wrap(paint >> 8), u8.wrap(paint))
}

pub fn hex(paint: Paint) -> Text { "#{paint.hex(6)}" }

expect hex(0x00ff0a) == "#00ff0a"
expect mix(0xff0000, 0x0000ff, 20) == 0xcc0033
expect color(0x01ff0a) == colors.rgb(1, 255, 10)
