// Draws shapes on the screen.
import ../art/shapes { Shape, color }
import ../art/side_view
import ../layout/strips { Label, Strip }
import ../rules/plumage { Plumage }

pub view Polygon(shape: Shape) {
  <polygon
    points={shape.points_text()}
    fill="{color(shape.fill)}"
    stroke="{color(shape.edge)}"
    stroke-width={shapes.edge_width}
  />
}

// A bird by itself, which fills its box and so isn't to any scale.
pub view Portrait(plumage: Plumage) {
  live figure = side_view.draw(plumage, 200.0)

  <svg
    class="portrait"
    viewBox="-2 -2 {@figure.width + 4.0} {@figure.height + 4.0}"
    aria-hidden="true"
    stroke-linejoin="round"
  >
    <Polygon shape={@figure.perch}/>
    for index, shape in @figure.bird key index { <Polygon shape={shape}/> }
  </svg>
}

pub view Strips(strips: [Strip], width: F64) {
  for index, strip in strips key index {
    <svg class="strip" viewBox="0 0 {width} {strip.height}" stroke-linejoin="round">
      for position, item in strip.items key position {
        match item {
          :shape(shape) => <Polygon shape={shape}/>
          :label(label) => <Lettering label={label}/>
          :picture(name, parts) => <g role="img" aria-label={name}>
            for layer, part in parts key layer { <Polygon shape={part}/> }
          </g>
        }
      }
    </svg>
  }
}

view Lettering(label: Label) {
  <text
    font-family={label.style.family()}
    font-size={label.style.size}
    font-weight={label.style.weight()}
    font-style={label.style.slant()}
    text-anchor={label.align.name}
    fill="{color(label.paint)}"
  >
    for index, line in label.lines key index {
      // The space keeps words apart for a screen reader, and in copied text.
      if index > 0 { " " }
      <tspan x={label.place.x} y={label.baseline(index)}>{line}</tspan>
    }
  </text>
}
