// The parts of a bird seen from the side, in the units of its posture.
import ../rules/looks { Bill, Tail }
import ./appearance { Appearance }
import ./geometry { Axis, Point, at, circle, clip, line, points, smooth }
import ./postures { Posture }
import ./shapes { Paint, Shape, filled, ink, mix, outlined }

const white = 0xffffff
const cream = 0xf6efdd

table bill_outline(bill: Bill) -> Str {
  :straight   => "-0.05,-0.4 0.45,-0.26 1,-0.06 1,0.06 0.45,0.24 -0.05,0.42"
  :upturned   => "-0.05,-0.42 0.35,-0.32 0.7,0.05 0.99,0.8 0.99,0.9 0.7,0.42 0.35,0.22 -0.05,0.46"
  :downcurved => "-0.05,-0.42 0.35,-0.3 0.7,-1 0.96,-2.3 0.97,-2.2 0.72,-0.6 0.36,0.24 -0.05,0.46"
  :conical    => "-0.15,-0.55 0.4,-0.42 1,0 1,0 0.4,0.46 -0.15,0.62"
  :dagger     => "-0.1,-0.5 0.5,-0.38 1,-0.05 1,-0.05 0.5,0.36 -0.1,0.52"
  :hooked     => "-0.15,-0.5 0.55,-0.38 0.85,-0.75 0.85,-0.75 0.98,-0.1 0.6,0.45 -0.15,0.55"
  :flat       => "-0.05,-0.45 0.5,-0.36 0.95,-0.3 0.97,0.02 0.5,0.14 -0.05,0.6"
}

pub table tail_outline(tail: Tail) -> Str {
  :square  => "0,-0.36 0.98,-0.5 1,-0.4 1,0.4 0.98,0.5 0,0.36"
  :rounded => "0,-0.36 0.8,-0.54 0.91,-0.44 0.98,-0.24 1,0 0.98,0.24 0.91,0.44 0.8,0.54 0,0.36"
  :notched => "0,-0.36 0.96,-0.52 1,-0.34 0.88,0 1,0.34 0.96,0.52 0,0.36"
  :forked  => "0,-0.36 1,-0.7 0.5,0 1,0.7 0,0.36"
  :pointed => "0,-0.4 0.55,-0.48 1,0 0.55,0.48 0,0.4"
}

const wing_outline =
  smooth(points("0,0 0.1,-0.36 0.35,-0.46 0.68,-0.26 1,0 1,0 0.66,0.3 0.34,0.52 0.1,0.38"))

pub fn bill(axis: Axis, form: Bill, paint: Paint) -> Shape {
  outlined(axis.place(smooth(points(bill_outline(form)))), paint)
}

pub fn tail(pose: Posture, look: Appearance) -> Shape {
  outlined(pose.tail.place(points(tail_outline(look.tail))), mix(look.back_paint, ink, 12))
}

pub const far_stride = 8.0

fn walking_direction(pose: Posture) -> Point {
  if pose.perch == :trunk { at(0, -1) } else { at(-1, 0) }
}

pub fn far_shin(pose: Posture) -> Point {
  pose.heel.plus(pose.foot).times(0.5).plus(walking_direction(pose).times(far_stride * 0.85))
}

// `stride` moves the foot forward, so that both legs show.
pub fn leg(pose: Posture, paint: Paint, stride: F64) -> List<Shape> {
  forward = walking_direction(pose)
  hip = pose.hip.plus(forward.times(stride * 0.5))
  heel = pose.heel.plus(forward.times(stride * 0.7))
  foot = pose.foot.plus(forward.times(stride))
  width = 0.6 + pose.head_radius * 0.09
  toes = Axis { from: foot.plus(forward.times(7.0)), to: foot.minus(forward.times(3.0)), width }

  bones = [
    line(hip, heel, width * 1.25),
    circle(heel, width * 0.8),
    line(heel, foot, width),
    toes.oval(),
  ]
  bones.map(bone => filled(bone, paint))
}

// The body and head, with each region in its own color.
pub fn body(pose: Posture, look: Appearance) -> List<Shape> {
  outline = body_outline(pose, look)
  var patches = breast_marks(pose.breast, look)
  patches.push(filled(pose.back.oval(), look.back_paint))
  patches.push(head_patch(pose, at(-1.4, -0.4), at(1.9, 0.4), 2.6, look.cheek_paint))
  patches.push(head_patch(pose, at(-1.2, 0.3), at(-0.2, 1.7), 1.1, look.throat_paint))
  patches.push(head_patch(pose, at(-1.5, -1.35), at(2.2, -0.9), 1.8, look.crown_paint))
  patches.append(face_marks(pose, look))

  var shapes: List<Shape> = [filled(outline, look.breast_paint)]
  for patch in patches {
    inside = clip(outline, patch.points)
    if not inside.is_empty() { shapes.push(Shape { points: inside, fill: patch.fill }) }
  }

  shapes.push(Shape { points: outline, fill: none, edge: mix(look.back_paint, ink, 55) })
  shapes + eye(pose)
}

// A place on the head, in radii from its center.
pub fn on_head(pose: Posture, local: Point) -> Point {
  pose.head.plus(local.times(pose.head_radius))
}

fn head_patch(pose: Posture, from: Point, to: Point, width: F64, paint: Paint) -> Shape {
  axis = Axis { from: on_head(pose, from), to: on_head(pose, to), width: width * pose.head_radius }
  filled(axis.oval(), paint)
}

const eye_place = at(-0.25, -0.12)

fn eye(pose: Posture) -> List<Shape> {
  glint = on_head(pose, eye_place.minus(at(0.04, 0.05)))
  [
    filled(circle(on_head(pose, eye_place), pose.head_radius * 0.16), 0x111111),
    filled(circle(glint, pose.head_radius * 0.045), white),
  ]
}

fn face_marks(pose: Posture, look: Appearance) -> List<Shape> {
  match look.face {
    :plain => []
    :eyebrow => [head_patch(pose, at(-0.85, -0.36), at(0.9, -0.28), 0.26, white)]
    :eye_ring => [filled(circle(on_head(pose, eye_place), pose.head_radius * 0.26), white)]
    :eye_line => [head_patch(pose, at(-1.1, -0.1), at(1.0, -0.08), 0.2, ink)]
    :mask => [head_patch(pose, at(-0.7, -0.15), at(1.4, 0.2), 0.55, ink)]
  }
}

// The posture's outline, with the back of the crown drawn out into a peak or a crest.
fn body_outline(pose: Posture, look: Appearance) -> List<Point> {
  pull = match look.head {
    :rounded => at(0, 0)
    :peaked => at(0.2, -0.2)
    :crested => at(0.9, -0.55)
  }

  peak = on_head(pose, at(0.6, -0.85))
  smooth(pose.outline).map(point => {
    nearness = max(0.0, 1.0 - point.distance(peak) / pose.head_radius)
    point.plus(pull.times(pose.head_radius * nearness * nearness))
  })
}

fn breast_marks(breast: Axis, look: Appearance) -> List<Shape> {
  (length, width) = match look.breast {
    :plain => return []
    :streaked => (0.12, 0.8)
    :spotted => (0.05, 1.8)
    :barred => (0.02, 3.6)
  }

  flecks(breast, length, width).map(fleck => filled(fleck, mix(look.breast_paint, 0x3a2a1c, 55)))
}

// Staggered rows of small ovals. `length` is a share of the axis.
fn flecks(area: Axis, length: F64, width: F64) -> List<List<Point>> {
  var ovals = List<List<Point>>()
  for row in 0..7 {
    for column in 0..4 {
      start = at(0.05 + F64(row) * 0.13, (F64(column) + F64(row % 2) * 0.5) * 0.24 - 0.42)
      ovals.push(
        Axis { from: area.point(start), to: area.point(start.plus(at(length, 0))), width }.oval()
      )
    }
  }

  ovals
}

pub fn wing(axis: Axis, look: Appearance) -> List<Shape> {
  outline = axis.place(wing_outline)
  paint = mix(look.back_paint, ink, 5)
  var shapes: List<Shape> = [outlined(outline, paint)]
  for side in [-0.16, 0.04, 0.24] {
    feather = line(axis.point(at(0.5, side * 1.2)), axis.point(at(0.95, side * 0.1)), 0.35)
    shapes.push(filled(feather, mix(paint, ink, 35)))
  }

  for mark in wing_marks(axis, look) {
    inside = clip(outline, mark)
    if not inside.is_empty() { shapes.push(filled(inside, cream)) }
  }

  shapes
}

fn wing_marks(axis: Axis, look: Appearance) -> List<List<Point>> {
  match look.wing {
    :plain => []
    :barred => [0.22, 0.38].map(
      x => line(axis.point(at(x + 0.04, -0.3)), axis.point(at(x - 0.03, 0.6)), 1.9)
    )
    :spotted => flecks(Axis { ..axis, to: axis.point(at(0.7, 0)) }, 0.055, 1.3)
    :white_patched => [
      Axis { from: axis.point(at(0.28, 0.16)), to: axis.point(at(0.56, 0.12)), width: 7 }.oval(),
    ]
  }
}

pub fn perch(pose: Posture) -> Shape {
  foot = pose.foot
  match pose.perch {
    :ground => filled(
      Axis { from: foot.plus(at(-30, 0.6)), to: foot.plus(at(24, 0.6)), width: 4 }.oval(),
      0xeee8d6,
    )
    :twig => filled(
      Axis { from: foot.plus(at(-25, 2.6)), to: foot.plus(at(22, 1)), width: 2.6 }.oval(),
      0xc5b496,
    )
    :trunk => filled(
      Axis { from: foot.plus(at(-4, -24)), to: foot.plus(at(0, 50)), width: 7 }.oval(),
      0xd8cbb1,
    )
  }
}
