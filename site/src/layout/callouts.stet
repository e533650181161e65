// Places callouts round a bird.
//
// Each is a flag on an upright pole, with its text to the right. The further left a pole stands,
// the further it reaches from the bird, so no pole crosses another's text, however many there are.
import ../art/geometry { Point, at, circle, line }
import ../art/shapes { paper }
import ../art/side_view { Figure }
import ../rules/bird_letters { letters }
import ../rules/comparison { Callout }
import ../rules/bird { Bird }
import ../rules/traits { Part }
import ./strips { Align, Strip, accent, muted, stack, text }

const narrowest_flag = 84.0
const pole_spacing = 7.0
const text_indent = 5.0

data Flag { anchor: Point, pole: F64, callouts: List<Callout> }

// Says what to look for, and which neighbors that rules out.
pub fn wording(bird: Bird, callout: Callout, room: F64, align: Align = :start) -> Strip {
  stack([
    text(callout.trait.phrase(bird.value(callout.trait.id)), :strong, room, accent, align),
    text("unlike {letters(callout.unlike)}", :small, room, muted, align),
  ])
}

// Draws the flags for a figure whose corner is at `left` and zero. Those above it have negative
// positions, so this also returns how far up they reach.
pub fn around(
  bird: Bird,
  callouts: [Callout],
  figure: Figure,
  left: F64,
  room: F64,
) -> (Strip, F64) {
  var strip = Strip { height: figure.height }, top = -2.0, bottom = figure.height
  for flag in flags([:bill, :face, :crown, :back, :wing], callouts, figure, left, room) {
    words = flag.words(bird, room)
    top -= words.height + 4.0
    strip.place(words, flag.pole + text_indent, top)
    draw_pole(edit strip, flag, -4.0, top + 2.0)
  }

  for flag in flags([:throat, :breast, :legs, :tail], callouts, figure, left, room) {
    words = flag.words(bird, room)
    strip.place(words, flag.pole + text_indent, bottom + 4.0)
    bottom += words.height + 4.0
    draw_pole(edit strip, flag, figure.height + 4.0, bottom)
  }

  (strip, -top)
}

// The flags for these parts, from right to left.
fn flags(parts: [Part], callouts: [Callout], figure: Figure, left: F64, room: F64) -> List<Flag> {
  var found = List<Flag>()
  for part in parts {
    here = callouts.filter(callout => callout.trait.part == part)
    anchor = figure.anchor(part).plus(at(left, 0))

    // An upright line from a leg would look like a third leg.
    pole = if part == :legs { anchor.x - 22.0 } else { anchor.x }
    if not here.is_empty() { found.push(Flag { anchor, pole, callouts: here }) }
  }

  found.sort_with((a, b) => a.anchor.x > b.anchor.x)
  var rightmost = room - narrowest_flag
  for index in 0..found.size {
    leftmost = F64(found.size - 1 - index) * pole_spacing
    found[index].pole = min(max(found[index].pole, leftmost), rightmost)
    rightmost = found[index].pole - pole_spacing
  }

  found
}

fn Flag.words(self, bird: Bird, room: F64) -> Strip {
  stack(@callouts.map(callout => wording(bird, callout, room - @pole - text_indent)))
}

fn draw_pole(edit strip: Strip, flag: Flag, from_y: F64, to_y: F64) {
  strip.draw(line(flag.anchor, at(flag.pole, from_y), 0.8), accent)
  strip.draw(line(at(flag.pole, from_y), at(flag.pole, to_y), 0.8), accent)
  strip.draw(circle(flag.anchor, 2.3), paper)
  strip.draw(circle(flag.anchor, 1.6), accent)
}
