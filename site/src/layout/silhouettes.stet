// The block of birds seen from the side.
import ../art/geometry { rectangle }
import ../art/shapes { Shape, filled, ink }
import ../art/side_view
import ../rules/bird_letters { letter }
import ../rules/comparison { Callout, callouts_of }
import ../rules/scale { Scale }
import ../rules/bird { Bird }
import ../rules/study { Study }
import ./callouts
import ./formats { Format }
import ./headings { heading_with_scale }
import ./strips { Strip, gap, muted, stack, text }

// One bird. `ground` is how far down its `drawing` the bird's lowest point is.
data Cell { drawing: Strip, ground: F64, caption: Strip }

pub fn lay_out(study: Study, format: Format, scale: Scale, is_solid: Bool) -> List<Strip> {
  columns = format.bird_columns(study.birds.size)
  room = format.column_width(columns)
  cells = List.filled_by(study.birds.size, position => cell(study, position, room, scale, is_solid))
  [heading_with_scale("To one scale", format, scale)]
    + cells.chunks(columns).map(some_cells => row(some_cells, format, columns))
}

// The birds stand on one line, and their names are on another.
fn row(cells: [Cell], format: Format, columns: Int) -> Strip {
  ground = 8.0 + (cells.map(it => it.ground).max() else 0.0)
  below = cells.map(it => it.drawing.height - it.ground).max() else 0.0
  var strip = Strip {}
  for column, it in cells {
    left = format.column_left(column, cells.size, columns)
    strip.place(it.drawing, left, ground - it.ground)
    strip.place(it.caption, left, ground + below + 8.0)
  }

  stack([strip, gap(8)])
}

fn cell(study: Study, position: Size, room: F64, scale: Scale, is_solid: Bool) -> Cell {
  bird = study.birds[position]
  marks = callouts_of(bird, study.birds, study.marks)
  length = bird.drawn().range(:length) else {
    drawing = placeholder("length", room)
    return Cell { ground: drawing.height, drawing, caption: caption(bird, position, marks, room) }
  }

  figure = side_view.draw(bird.drawn(), scale.units(length.middle()))
  left = (room - figure.width) / 2.0
  (flags, rise) = callouts.around(bird, marks, figure, left, room)
  body = if is_solid { solid(figure.bird) } else { figure.bird }
  var drawing = Strip {}
  drawing.place(Strip { items: [:shape(figure.perch), :picture(bird.name, body)] }, left, rise)
  drawing.place(flags, 0, rise)
  drawing.add_below(plumage_shown(bird, room))

  unplaced = marks.filter(mark => mark.trait.part is none)
  Cell { drawing, ground: rise + figure.height, caption: caption(bird, position, unplaced, room) }
}

// A drawing of one plumage mustn't pass for all of a species that has several.
pub fn plumage_shown(bird: Bird, room: F64) -> Strip {
  if bird.plumages.size == 1 { return Strip {} }
  stack([gap(4), text("{bird.drawn().name} shown", :small, room, muted, :middle)])
}

fn solid(parts: [Shape]) -> List<Shape> {
  // Ink changes a bird's color, and not its outline.
  claim result.size == parts.size
  claim every layer in 0..parts.size { identical(result[layer].points, parts[layer].points) }

  parts.map(part => filled(part.points, ink))
}

// A bird of unknown size isn't drawn, since any drawing would suggest one.
pub fn placeholder(missing: Str, room: F64) -> Strip {
  var strip = Strip { height: 84 }
  strip.draw(rectangle(room / 2.0 - 70.0, 0, 140, 84), 0xf4f0e3)
  words = text("Not drawn, since its {missing} isn't recorded", :small, 120, muted, :middle)
  strip.place(words, room / 2.0 - 60.0, 28)
  strip
}

fn caption(bird: Bird, position: Size, marks: [Callout], room: F64) -> Strip {
  names: List<Strip> = [
    text("{letter(position)}. {bird.name}", :bird_name, room, align: :middle),
    text(bird.latin, :latin, room, muted, :middle),
    gap(3),
  ]

  stack(names + marks.map(mark => callouts.wording(bird, mark, room, :middle)))
}
