// A strip is a band of a plate that's never split between sheets. It's plain data, so the screen,
// the printer and the exported files all draw the same thing.
import ../art/geometry { Point, at, rectangle }
import ../art/shapes { Paint, Shape, filled, ink }
import ./lettering { Style }

pub const muted = 0x6b6a5f
pub const accent = 0xa5401d
pub const hairline = 0xd9d2bf

pub type Align = start | middle | end

// `place` is at the top of the first line.
pub data Label { lines: List<Text>, place: Point, style: Style, paint: Paint, align: Align }

pub fn Label.baseline(self, line: Int) -> F64 {
  @place.y + @style.size + F64(line) * @style.line_height()
}

// A picture's name is what a screen reader says for it.
pub type Item = shape(Shape) | picture(name: Text, shapes: List<Shape>) | label(Label)

pub data Strip { items: List<Item> = [], height: F64 = 0.0 }

// Text that's wrapped and aligned in a box as wide as `room`.
pub fn text(
  words: Str,
  style: Style,
  room: F64,
  paint: Paint = ink,
  align: Align = :start,
) -> Strip {
  lines = style.wrap(words, room)
  if lines.is_empty() { return Strip {} }
  x = match align {
    :start => 0.0
    :middle => room / 2.0
    :end => room
  }

  height = F64(lines.size) * style.line_height()
  Strip { items: [:label(Label { lines, place: at(x, 0), style, paint, align })], height }
}

pub fn gap(height: F64) -> Strip { Strip { height } }

pub fn rule(width: F64, paint: Paint = hairline) -> Strip {
  Strip { items: [:shape(filled(rectangle(0, 0, width, 0.8), paint))], height: 0.8 }
}

pub fn Strip.draw(edit self, take points: List<Point>, paint: Paint) {
  @items.push(:shape(filled(points, paint)))
}

// Draws `other` with its top left corner here, and grows to hold it.
pub fn Strip.place(edit self, other: Strip, x: F64, y: F64) {
  offset = at(x, y)
  for item in other.items {
    @items.push(match item {
      :shape(shape) => :shape(shape.moved(offset))
      :picture(name, shapes) => :picture(name, shapes.map(shape => shape.moved(offset)))
      :label(label) => :label(Label { ..label, place: label.place.plus(offset) })
    })
  }

  @height = max(@height, y + other.height)
}

pub fn Strip.add_below(edit self, other: Strip, x: F64 = 0.0) {
  top = @height
  @place(other, x, top)
}

pub fn stack(strips: [Strip]) -> Strip {
  var stacked = Strip {}
  for strip in strips { stacked.add_below(strip) }

  stacked
}

pub fn tallest(strips: [Strip]) -> F64 { strips.map(strip => strip.height).max() else 0.0 }

test "stacked strips follow one another" {
  stacked = stack([gap(10), text("one two", :small, 30), gap(5)])
  expect (stacked.height - 40.6).abs() < 0.001
  expect stacked.items is [:label(label)] and label.baseline(0) == 20.0
}
