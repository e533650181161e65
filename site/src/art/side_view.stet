// A whole bird, seen from the side.
import ../rules/plumage { Plumage }
import ../rules/traits { Part }
import ./appearance
import ./geometry { Axis, Point, at }
import ./parts
import ./postures { Posture }
import ./shapes { Shape, extent, ink, mix }

// The top left corner is at zero, and `anchors` has a point for each Part.
pub data Figure { bird: List<Shape>, perch: Shape, anchors: List<Point>, width: F64, height: F64 }

pub fn Figure.anchor(self, part: Part) -> Point { @anchors[Int(part)] }

// Draws a bird that measures `length` from the tip of its bill, along its neck, to the tip of its
// tail.
pub fn draw(bird: Plumage, length: F64) -> Figure {
  pose = postures.of(bird.build)
  bill = bill_axis(bird, pose)
  factor = length / (bill.from.distance(bill.to) + pose.body_length())
  body = assemble(bird, pose, bill).map(shape => shape.scaled(factor))
  perch = parts.perch(pose).scaled(factor)
  bounds = extent(body + [perch])
  offset = at(-bounds.left, -bounds.top)
  Figure {
    bird: body.map(shape => shape.moved(offset)),
    perch: perch.moved(offset),
    anchors: Part.all.map(part => anchor(part, pose, bill).times(factor).plus(offset)),
    width: bounds.width(),
    height: bounds.height(),
  }
}

// The shapes go from back to front.
fn assemble(bird: Plumage, pose: Posture, bill: Axis) -> List<Shape> {
  look = appearance.of(bird)
  var layers = parts.leg(pose, mix(look.leg_paint, ink, 25), parts.far_stride)
  layers.append(parts.leg(pose, mix(look.leg_paint, ink, 8), 0.0))
  layers.push(parts.tail(pose, look))
  layers.push(parts.bill(bill, look.bill else pose.usual_bill, look.bill_paint))
  layers.append(parts.body(pose, look))
  layers + parts.wing(pose.wing, look)
}

// Even a sword-billed hummingbird's bill is only half its length. A record that says more is a
// slip, and would leave no room for the bird.
const largest_bill_share = 0.5

// A bill whose length is recorded takes its true share of the bird's length.
fn bill_axis(bird: Plumage, pose: Posture) -> Axis {
  (some(bill), some(whole)) = (bird.range(:bill_length), bird.range(:length)) else return pose.bill

  // Bills are recorded in millimeters, and birds in centimeters.
  share = min(F64(bill.middle()) / F64(whole.middle() * 10), largest_bill_share)
  length = pose.body_length() * share / (1.0 - share)
  stretch = length / pose.bill.from.distance(pose.bill.to)
  Axis { ..pose.bill, to: pose.bill.point(at(stretch, 0)) }
}

fn anchor(part: Part, pose: Posture, bill: Axis) -> Point {
  match part {
    :bill => bill.point(at(0.4, 0))
    :crown => parts.on_head(pose, at(0.3, -0.9))
    :face => parts.on_head(pose, at(0.15, 0))
    :throat => parts.on_head(pose, at(-0.4, 0.65))
    :breast => pose.breast.point(at(0.35, 0.1))
    :back => pose.wing.point(at(0.22, -0.4))
    :wing => pose.wing.point(at(0.42, -0.05))
    :tail => pose.tail.point(at(0.9, 0.2))
    :legs => parts.far_shin(pose)
  }
}
