// Paints a plate as a PNG file.
import browser
import ../art/shapes { Shape, edge_width, hex }
import ../layout/sheet { Sheet }
import ../layout/strips { Item, Label }

// This makes the phone layout 1,170 pixels wide, and the print layout about 300 dots to the inch.
const pixels_per_unit = 3.0

// Returns none if the browser can't make a picture this large.
pub fn paint(laid_out: Sheet, name: Str) -> File? {
  whole = laid_out.in_one_piece()
  canvas =
    OffscreenCanvas(laid_out.format.outer_width() * pixels_per_unit, whole.height * pixels_per_unit)
  pen = try canvas.get_context("2d")
  pen.scale(pixels_per_unit, pixels_per_unit)
  pen.line_join = :round
  pen.line_width = edge_width
  paint_items(pen, whole.items)

  picture = await canvas.convert_to_blob() catch _ { return none }
  File([picture], name, type: "image/png")
}

fn paint_items(pen: OffscreenCanvasRenderingContext2D, items: [Item]) {
  // No text is left out of a picture, and so no flag is.
  claim every item in items {
    if item is :label(text) { paint_label(label: text) called }
  }

  for item in items {
    match item {
      :shape(shape) => paint_shape(pen, shape)
      :picture(_, parts) => for part in parts { paint_shape(pen, part) }
      :label(label) => paint_label(pen, label)
    }
  }
}

fn paint_shape(pen: OffscreenCanvasRenderingContext2D, shape: Shape) {
  pen.begin_path()
  for point in shape.points { pen.line_to(point.x, point.y) }
  pen.close_path()
  if shape.fill is some(fill) {
    pen.fill_style = hex(fill)
    pen.fill()
  }

  if shape.edge is some(edge) {
    pen.stroke_style = hex(edge)
    pen.stroke()
  }
}

fn paint_label(pen: OffscreenCanvasRenderingContext2D, label: Label) {
  claim every text in label.lines { paint_line(line: text) called }
  claim paint_line.calls.size == label.lines.size

  style = label.style
  pen.font = "{style.slant()} {style.weight()} {style.size}px {style.family()}"
  pen.fill_style = hex(label.paint)
  pen.text_align = match label.align {
    :start => :left
    :middle => :center
    :end => :right
  }

  for index, line in label.lines { paint_line(pen, line, label.place.x, label.baseline(index)) }
}

// A claim can't name one of the browser's methods, but it can name this.
fn paint_line(pen: OffscreenCanvasRenderingContext2D, line: Str, x: F64, y: F64) {
  pen.fill_text(line, x, y)
}
