// Draws shapes on the screen.
import ../art/shapes { Shape, color }
import ../art/side_view
import ../rules/species { Species }

pub view Polygon(shape: Shape) {
  <polygon
    points={shape.points_text()}
    fill="{color(shape.fill)}"
    stroke="{color(shape.edge)}"
    stroke-width={shapes.edge_width}
  />
}

// A bird by itself, which fills its box and so isn't to any scale.
pub view Portrait(bird: Species) {
  live figure = side_view.draw(bird, 200.0)

  <svg
    class="portrait"
    viewBox="-2 -2 {@figure.width + 4.0} {@figure.height + 4.0}"
    aria-hidden="true"
    stroke-linejoin="round"
  >
    <Polygon shape={@figure.perch}/>
    for index, shape in @figure.bird key index { <Polygon shape={shape}/> }
  </svg>
}
