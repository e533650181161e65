// The block that sets each bird's marks side by side.
import ../rules/bird_letters { letter, letters }
import ../rules/comparison { unlike }
import ../rules/bird { Bird }
import ../rules/study { Study }
import ../rules/traits { Trait }
import ./formats { Format }
import ./headings { heading }
import ./strips { Strip, accent, gap, muted, rule, stack, text }

pub fn lay_out(study: Study, format: Format) -> List<Strip> {
  top = heading("Marks side by side", format)
  if study.marks.is_empty() {
    return [top, text("There are no marks to compare.", :latin, format.width, muted)]
  }

  // Marks that don't fit across the plate go on in another table below.
  most_across = if format == :phone { 2 } else { 4 }
  columns = 1 + min(study.marks.size, most_across)
  [top] + study.marks.chunks(most_across).map(marks => grid(study, marks, format, columns))
}

fn grid(study: Study, marks: [Trait], format: Format, columns: Int) -> Strip {
  room = format.column_width(columns)
  var strip = row([Strip {}] + marks.map(mark => text(mark.label, :strong, room)), format, columns)
  for position, bird in study.birds {
    name = text("{letter(position)}. {bird.name}", :plain, room)
    strip.add_below(rule(format.width, 0xebe6d6))
    strip.add_below(row([name] + marks.map(mark => cell(study, bird, mark, room)), format, columns))
  }

  stack([strip, gap(6)])
}

fn row(cells: [Strip], format: Format, columns: Int) -> Strip {
  var strip = Strip {}
  for column, it in cells {
    strip.place(it, format.column_left(column, columns, columns), 3)
  }

  stack([strip, gap(4)])
}

// Only a value that tells this bird from another stands out.
fn cell(study: Study, bird: Bird, mark: Trait, room: F64) -> Strip {
  value = bird.value(mark.id)
  others = unlike(bird, study.birds, mark)
  if not value.is_known() { return text(mark.describe(value), :latin, room, muted) }
  if others.is_empty() { return text(mark.describe(value), :plain, room) }
  stack([
    text(mark.describe(value), :strong, room, accent),
    text("unlike {letters(others)}", :small, room, muted),
  ])
}
