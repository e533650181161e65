// The key at the foot of a plate, which has an entry for every pair of birds. If it's switched off,
// all that's left are the entries without which a pair would be neither shown a mark nor flagged.
import ../art/geometry { rectangle }
import ../rules/comparison { Pair }
import ../rules/foot { pairs_at_foot }
import ../rules/plate { Plate }
import ../rules/study { Study }
import ./formats { Format }
import ./headings { heading }
import ./strips { Strip, gap, muted, rule, stack, text }

const warning_ink = 0x7a4a00
const warning_wash = 0xfdeec5

pub fn lay_out(plate: Plate, study: Study, format: Format) -> List<Strip> {
  listed = pairs_at_foot(plate, study)
  if listed.is_empty() { return [] }
  columns = if format == :print and listed.size > 1 { 2 } else { 1 }
  top = if plate.shows_key {
    heading("Telling them apart", format)
  } else {
    stack([gap(10), rule(format.width), gap(6)])
  }

  var rows: List<Strip> = [top]
  for pairs in listed.chunks(columns) {
    var row = Strip {}
    for column, pair in pairs {
      row.place(
        entry(study, pair, format.column_width(columns)),
        format.column_left(column, columns, columns),
        0,
      )
    }

    rows.push(stack([row, gap(6)]))
  }

  rows
}

fn entry(study: Study, pair: Pair, room: F64) -> Strip {
  (a, b) = (study.birds[pair.first], study.birds[pair.second])
  names = "{a.name} vs. {b.name}"
  mark = pair.marks.first() else return unresolved(names, room)
  difference = "{mark.describe(a.value(mark.id))} vs. {mark.describe(b.value(mark.id))}"
  stack([text(names, :strong, room), text("{mark.label}: {difference}", :plain, room, muted)])
}

fn unresolved(names: Str, room: F64) -> Strip {
  words = stack([
    gap(4),
    text(names, :strong, room - 16.0),
    text("Unresolved: no trait shown here separates them", :plain, room - 16.0, warning_ink),
    gap(5),
  ])

  var strip = Strip {}
  strip.draw(rectangle(0, 0, room, words.height), warning_wash)
  strip.place(words, 8, 0)
  strip
}
