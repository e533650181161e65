// The screen and the SVG files have to draw just what was laid out, or the layout's rules are lost.
import test_tabs { css }
import ../helpers { exported, full_plate, open_guide, open_plate, sheet_for, six_plumages }
import ../layout/formats { Format }
import ../layout/strips { Item }
import ../rules/plate { Plate }

with test_tabs

fn lines_of(items: [Item]) -> List<Text> {
  items.flat_map(item => if item is :label(label) { label.lines } else { [] })
}

type Medium = wide_screen | phone | printer

test "the browser draws every picture on a full plate at one size, and shows all of its text" {
  set_time_limit(180s)
  medium = each(Medium.all)
  format = if medium == :phone { Format.phone } else { Format.print }
  shown = Plate { ..full_plate(), is_solid: true }
  tab = open_plate(shown)
  tab.click("{format.label} layout")
  if medium == :phone { tab.resize(360, 740) }
  tab.set_printing(medium == :printer)

  items = sheet_for(shown, format).in_one_piece().items
  expect tab.texts(css(".paper tspan")) == lines_of(items)

  pixels_per_unit = tab.bounding_box(css(".paper > header svg")).width / format.width
  wanted =
    items.filter_map(item => if item is :picture(_, parts) { shapes.extent(parts) } else { none })
  boxes = tab.bounding_boxes(css(".paper g[role=img]"))
  expect boxes.size == wanted.size
  for index, box in boxes {
    expect (box.width - wanted[index].width() * pixels_per_unit).abs() < 1.0
    expect (box.height - wanted[index].height() * pixels_per_unit).abs() < 1.0
  }
}

fn shapes_of(item: Item) -> List<Shape> {
  match item {
    :shape(shape) => [shape]
    :picture(_, parts) => parts
    :label(_) => []
  }
}

// What follows each `opening`, up to the next tag.
fn pieces(svg: Str, opening: Str) -> List<Text> {
  svg.split_text(opening).list()[1..].map(piece => "{piece.cut('<').0}")
}

fn is_written_as(number: F64, text: Str) -> Bool {
  text.to_float() is some(written) and (written - number).abs() < 0.006
}

test "an SVG file has every shape and every line of text on its plate, in its place" {
  set_time_limit(180s)
  format = each(Format.all)
  svg = exported(open_plate(full_plate()), "{format.label} drawing (SVG)").text()
  whole = sheet_for(full_plate(), format).in_one_piece()
  expect svg.contains("viewBox=\"0 0 {format.outer_width()} {whole.height}\"")
  expect not svg.contains("transform")

  (polygons, wanted) = (pieces(svg, "<polygon points='"), whole.items.flat_map(shapes_of))
  expect polygons.size == wanted.size
  for index, shape in wanted {
    corners = polygons[index].cut('\'').0.words().list()
    expect corners.size == shape.points.size
    for corner, point in shape.points {
      (x, y) = corners[corner].cut(',')
      expect is_written_as(point.x, x) and is_written_as(point.y, y else "")
    }
  }

  var spans = List<Text>()
  for item in whole.items {
    :label(label) = item else continue
    for index, line in label.lines {
      expect 0.0 < label.baseline(index) < whole.height
      spans.push("x='{label.place.x.to_fixed(2)}' y='{label.baseline(index).to_fixed(2)}'>{line}")
    }
  }

  expect pieces(svg.replace("&#39;", "'"), "<tspan ") == spans
}

test "as the browser draws six plumages, no line of text leaves the plate or runs into another" {
  set_time_limit(180s)
  tab = open_guide(six_plumages())
  tab.click("Show plumages of Teal")
  tab.click("{each(Format.all).label} layout")
  paper = tab.bounding_box(css(".paper > header svg"))
  boxes = tab.bounding_boxes(css(".paper text"))
  for index, box in boxes {
    expect box.x > paper.x - 1.0 and box.x + box.width < paper.x + paper.width + 1.0
    for other in boxes[..index] {
      across = min(box.x + box.width, other.x + other.width) - max(box.x, other.x)
      down = min(box.y + box.height, other.y + other.height) - max(box.y, other.y)
      expect across < 1.0 or down < 1.0
    }
  }
}
