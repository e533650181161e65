// Writes a plate as an SVG file.
import markup
import ../art/geometry { at }
import ../art/shapes { Paint, Shape, edge_width, hex }
import ../layout/sheet { Sheet }
import ../layout/strips { Item, Label }

pub fn write(laid_out: Sheet) -> Text {
  whole = laid_out.in_one_piece()
  (width, height) = (laid_out.format.outer_width(), whole.height)
  items = whole.items.map(item_markup)
  file: Html = """
    <svg xmlns="http://www.w3.org/2000/svg" width="{width}" height="{height}"
      viewBox="0 0 {width} {height}" stroke-linejoin="round" stroke-width="{edge_width}">
    {items}</svg>
    """

  file.xml()
}

fn item_markup(item: Item) -> Html {
  match item {
    :shape(shape) => polygon(shape)
    :picture(name, parts) => "<g role='img' aria-label='{name}'>\n{parts.map(polygon)}</g>\n"
    :label(label) => lettering(label)
  }
}

fn paint_text(paint: Paint?) -> Text { hex(paint else return "none") }

fn polygon(shape: Shape) -> Html {
  (fill, edge) = (paint_text(shape.fill), paint_text(shape.edge))
  "<polygon points='{shape.points_text()}' fill='{fill}' stroke='{edge}'/>\n"
}

fn lettering(label: Label) -> Html {
  var lines = List<Html>()
  for index, line in label.lines {
    (x, y) = (label.place.x.to_fixed(2), label.baseline(index).to_fixed(2))
    lines.push("<tspan x='{x}' y='{y}'>{line}</tspan>")
  }

  style = label.style
  """
    <text font-family="{style.family()}" font-size="{style.size}" font-weight="{style.weight()}"
      font-style="{style.slant()}" text-anchor="{label.align.name}"
      fill="{hex(label.paint)}">{lines}</text>

    """
}

test "a shape keeps its points and its colors" {
  triangle = Shape { points: [at(0, 0), at(2, 0), at(1, 1.5)], fill: 0xcf352b }
  expect polygon(triangle).text().trim()
    == "<polygon points='0.00,0.00 2.00,0.00 1.00,1.50' fill='#cf352b' stroke='none'/>"
}
