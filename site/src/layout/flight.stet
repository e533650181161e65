// The block of birds in flight.
import ../art/flight_view
import ../rules/bird_letters { letter }
import ../rules/scale { Scale }
import ../rules/bird { Bird }
import ../rules/study { Study }
import ../rules/traits { Standard }
import ./formats { Format }
import ./headings { heading_with_scale }
import ./silhouettes { placeholder, plumage_shown }
import ./strips { Strip, gap, muted, stack, tallest, text }

pub fn lay_out(study: Study, format: Format, scale: Scale) -> List<Strip> {
  columns = format.flight_columns
  room = format.column_width(columns)
  cells =
    List.filled_by(study.birds.size, position => cell(study.birds[position], position, room, scale))
  var rows: List<Strip> = [heading_with_scale("In flight", format, scale)]
  for neighbors in cells.chunks(columns) {
    var row = Strip {}
    for column, it in neighbors {
      row.place(
        it,
        format.column_left(column, neighbors.size, columns),
        tallest(neighbors) - it.height,
      )
    }

    rows.push(stack([gap(6), row, gap(6)]))
  }

  rows
}

fn cell(bird: Bird, position: Size, room: F64, scale: Scale) -> Strip {
  name = stack([gap(6), text("{letter(position)}. {bird.name}", :strong, room, align: :middle)])
  length = bird.drawn().range(:length) else return stack([placeholder("length", room), name])
  span = bird.drawn().range(:wingspan) else return stack([placeholder("wingspan", room), name])
  (width, height) = (scale.units(span.middle()), scale.units(length.middle()))
  flying = Strip {
    items: [:picture("{bird.name} in flight", flight_view.draw(bird.drawn(), height, width))],
    height,
  }

  var centered = Strip {}
  centered.place(flying, (room - width) / 2.0, 0)

  // What's written under a name is true of the whole bird, whichever plumage is drawn.
  wingspan = Standard.wingspan.as_trait().describe(bird.value(Standard.wingspan.name))
  stack([
    centered,
    plumage_shown(bird, room),
    name,
    text("Wingspan {wingspan}", :small, room, muted, :middle),
  ])
}
