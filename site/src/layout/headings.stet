// The line that opens each block.
import ../art/geometry { rectangle }
import ../art/shapes { ink }
import ../rules/scale { Scale }
import ../rules/values { tenths_text }
import ./formats { Format }
import ./strips { Strip, gap, muted, rule, stack, text }

pub fn heading(words: Str, format: Format) -> Strip {
  stack([
    gap(16),
    text(words.upper_ascii(), :heading, format.width, muted),
    gap(4),
    rule(format.width),
    gap(6),
  ])
}

// The scale bar is part of the drawing, so it stays true at whatever size the plate is shown.
pub fn heading_with_scale(words: Str, format: Format, scale: Scale) -> Strip {
  millimeters = scale.bar_millimeters(110)
  length = scale.units(millimeters)
  left = format.width - length
  bar = shapes.filled(rectangle(left, 21, length, 3.5), ink)
  var strip = heading(words, format)
  strip.items.push(:picture("Scale bar, {tenths_text(millimeters)} cm", [bar]))
  strip.place(text("{tenths_text(millimeters)} cm", :small, left - 6.0, align: :end), 0, 16)
  strip
}
