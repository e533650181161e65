import test_tabs
import ../art/geometry { Bounds, Point, at, bounds_of }
import ../helpers { exported, full_plate, open_plate, sheet_for, unresolved }
import ../layout/formats { Format }
import ../layout/strips { Item }
import ./png_reader { Pixels, read_png }

test "a picture has every shape and every line of text on its plate, in its place" with test_tabs {
  set_time_limit(180s)
  format = each(Format.all)
  pixels = read_png(exported(open_plate(full_plate()), "{format.label} picture (PNG)").body)
  whole = sheet_for(full_plate(), format).in_one_piece()
  expect (F64(pixels.width), F64(pixels.height)) == (format.outer_width() * 3.0, whole.height * 3.0)
  expect whole.items.last() is some(:label(flag)) and flag.lines.join(" ") == unresolved

  expect_shapes(pixels, whole.items)
  for item in whole.items {
    if item is :label(label) {
      for line in 0..label.lines.size { expect_lettering(pixels, label, line) }
    }
  }
}

// The color at the middle of each unit of the page, by row and column. It's none where an edge or
// some text would blend it.
type Mosaic = List<List<Int?>>

fn expect_shapes(pixels: Pixels, items: [Item]) {
  var mosaic: Mosaic = List.filled(pixels.height / 3, List.filled(pixels.width / 3, none))
  for item in items {
    match item {
      :shape(shape) => lay(edit mosaic, shape)
      :picture(_, parts) => for part in parts { lay(edit mosaic, part) }
      :label(label) => for line in 0..label.lines.size {
        for (x, y) in cells_in(line_box(label, line), 1.0) { set(edit mosaic, x, y, none) }
      }
    }
  }

  var compared = 0
  for y, row in mosaic {
    for x, color in row {
      if color is none { continue }
      expect (x, y, pixels.color(x * 3 + 1, y * 3 + 1)) == (x, y, color)
      compared += 1
    }
  }

  expect compared > mosaic.size * mosaic[0].size * 2 / 3
}

fn set(edit mosaic: Mosaic, x: Int, y: Int, color: Int?) {
  if 0 <= y < mosaic.size and 0 <= x < mosaic[y].size { mosaic[y][x] = color }
}

fn lay(edit mosaic: Mosaic, shape: Shape) {
  blur = if shape.edge is none { 0.3 } else { 0.6 }
  for (x, y) in cells_in(bounds_of(shape.points), 1.0) {
    spot = at(F64(x) + 0.5, F64(y) + 0.5)
    var winding = 0, is_on_edge = false
    for index, from in shape.points {
      to = shape.points[(index + 1) % shape.points.size]
      if spot.y < min(from.y, to.y) - blur or spot.y > max(from.y, to.y) + blur { continue }
      winding += crossing(spot, from, to)
      is_on_edge = is_on_edge or distance_to_edge(spot, from, to) < blur
    }

    if is_on_edge {
      set(edit mosaic, x, y, none)
    } else if winding != 0 and shape.fill is not none {
      set(edit mosaic, x, y, shape.fill)
    }
  }
}

// Which way an edge crosses a line that runs right from the spot, or zero if it doesn't.
fn crossing(spot: Point, from: Point, to: Point) -> Int {
  if (from.y > spot.y) == (to.y > spot.y) { return 0 }
  if spot.x > from.x + (to.x - from.x) * (spot.y - from.y) / (to.y - from.y) { return 0 }
  if to.y > from.y { 1 } else { -1 }
}

fn distance_to_edge(spot: Point, from: Point, to: Point) -> F64 {
  (edge, offset) = (to.minus(from), spot.minus(from))
  share = (offset.x * edge.x + offset.y * edge.y) / max(edge.x * edge.x + edge.y * edge.y, 1e-12)
  spot.distance(from.plus(edge.times(share.clamp(0.0, 1.0))))
}

// The cells of a grid that the box touches, and one more all round.
fn cells_in(box: Bounds, cells_per_unit: F64) -> List<(Int, Int)> {
  [left, top, right, bottom] = [box.left, box.top, box.right, box.bottom].map(
    it => (it * cells_per_unit).to_int_clamped(0, 100_000)
  ) else panic("a box has four sides")
  var cells = List<(Int, Int)>()
  for y in top - 1..=bottom + 1 {
    for x in left - 1..=right + 1 { cells.push((x, y)) }
  }

  cells
}

// The room that the layout keeps for a line of text.
fn line_box(label: Label, line: Int) -> Bounds {
  width = label.style.width(label.lines[line])
  left = label.place.x - width * F64(Int(label.align)) / 2.0
  top = label.place.y + F64(line) * label.style.line_height()
  Bounds { left, top, right: left + width, bottom: top + label.style.line_height() }
}

// Fonts vary, so this doesn't read the letters. It expects ink of the right color over most of the
// line's room.
fn expect_lettering(pixels: Pixels, label: Label, line: Int) {
  box = line_box(label, line)
  inked = cells_in(box, 3.0).filter(((x, y)) => pixels.color(x, y) == label.paint)
  ink = bounds_of(inked.map(((x, y)) => at(F64(x) / 3.0, F64(y) / 3.0)))
  size = label.style.size
  is_written = ink.height() > size * 0.4 and ink.width() > box.width() * 0.7 - size * 0.3
  expect (label.lines[line], is_written) == (label.lines[line], true)
}
