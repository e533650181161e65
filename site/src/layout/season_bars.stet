// The block that shows when each bird is present.
import ../art/geometry { rectangle }
import ../art/shapes { Shape, filled }
import ../rules/bird_letters { letter }
import ../rules/bird { Bird }
import ../rules/plumage { Presence }
import ../rules/species { Species }
import ../rules/study { Study }
import ../rules/traits { Standard, months }
import ./formats { Format }
import ./headings { heading }
import ./strips { Strip, hairline, muted, text }

const bar_paint = 0x3f6b55

table thickness(presence: Presence) -> F64 {
  :absent => 0.0
  :scarce => 3.0
  :common => 11.0
}

table names_width(format: Format) -> F64 {
  :print => 160.0
  :phone => 130.0
}

fn month_width(format: Format) -> F64 { (format.width - names_width(format)) / 12.0 }

fn month_left(format: Format, month: Int) -> F64 {
  names_width(format) + F64(month) * month_width(format)
}

pub fn lay_out(study: Study, format: Format) -> List<Strip> {
  var chart = month_names(format)
  for position, bird in study.birds { chart.add_below(row(bird, position, format)) }

  var top = heading("When to look", format)
  top.place(
    text("thick is common, thin is scarce", :small, 200, muted, :end),
    format.width - 200.0,
    16,
  )
  [top, chart]
}

fn month_names(format: Format) -> Strip {
  var strip = Strip { height: 16 }
  for month, name in months {
    shown = if format == :phone { name[..1] } else { name[..] }
    strip.place(
      text(shown, :small, month_width(format), muted, :middle),
      month_left(format, month),
      0,
    )
  }

  strip
}

fn row(bird: Bird, position: Size, format: Format) -> Strip {
  name = text("{letter(position)}. {bird.name}", :plain, names_width(format) - 6.0)
  height = name.height + 6.0
  var strip = Strip { height }
  strip.place(name, 0, 3)
  season = bird.value(Standard.season.name)
  if not season.is_known() {
    strip.place(text("Season not recorded", :latin, 200, muted), month_left(format, 0) + 4.0, 3)
    return strip
  }

  var bars = List<Shape>()
  for month, presence in bird.year() {
    (left, thick) = (month_left(format, month), thickness(presence))
    strip.draw(rectangle(left, 0, 0.5, height), hairline)
    if presence != :absent {
      bars.push(
        filled(rectangle(left, (height - thick) / 2.0, month_width(format), thick), bar_paint)
      )
    }
  }

  strip.draw(rectangle(format.width - 0.5, 0, 0.5, height), hairline)
  strip.items.push(:picture("{bird.name}: {Standard.season.as_trait().describe(season)}", bars))
  strip
}

test "each month's bar is under that month, and is thick if the bird is common" {
  var bird = Species { id: 1, name: "Brant" }
  bird.year[0] = :common
  bird.year[11] = :scarce
  some(:picture(name, bars)) =
    row(bird.whole(), 0, :print).items.last() else panic("there's no bar")
  expect name == "Brant: Dec–Jan"
  boxes = bars.map(bar => geometry.bounds_of(bar.points))
  expect boxes.map(box => (box.left, box.right, box.height().round()))
    == [(160.0, 205.0, 11.0), (655.0, 700.0, 3.0)]
}
