// A bird in flight, seen from below with its head at the top.
import ../rules/looks { Build }
import ../rules/plumage { Plumage }
import ./appearance
import ./geometry { Axis, Point, at, bounds_of, points, smooth }
import ./parts { tail_outline }
import ./shapes { Shape, filled, ink }

// Each number is a share of the bird's length. `chord` is a wing's depth, `girth` is the body's
// width, and the others say how far from the tip of the bill a part begins.
data Plan { head: F64, wings: F64, chord: F64, tail: F64, girth: F64, is_pointed: Bool = false }

table plan_for(build: Build) -> Plan {
  :songbird or :flycatcher => Plan { head: 0.07, wings: 0.25, chord: 0.34, tail: 0.6, girth: 0.22 }
  :woodpecker              => Plan { head: 0.11, wings: 0.3, chord: 0.35, tail: 0.66, girth: 0.21 }
  :hawk                    => Plan { head: 0.02, wings: 0.16, chord: 0.38, tail: 0.54, girth: 0.2 }
  :shorebird               => Plan { head: 0.2, wings: 0.43, chord: 0.25, tail: 0.8, girth: 0.17, is_pointed: true }
  :heron                   => Plan { head: 0.12, wings: 0.54, chord: 0.28, tail: 0.84, girth: 0.12 }
  :gull                    => Plan { head: 0.11, wings: 0.34, chord: 0.26, tail: 0.7, girth: 0.17, is_pointed: true }
  :duck                    => Plan { head: 0.09, wings: 0.42, chord: 0.26, tail: 0.84, girth: 0.21, is_pointed: true }
}

// The zigzag is the spread feathers at the tip.
const rounded_wing = smooth(points("""
  0,0.05 0.2,0 0.42,-0.18 0.7,-0.14 0.95,-0.08 0.86,0.04 1,0.1 0.87,0.2 0.99,0.31
  0.85,0.37 0.94,0.51 0.81,0.53 0.85,0.68 0.72,0.72 0.55,0.9 0.3,1.02 0.1,0.94 0,0.85
  """))
const pointed_wing = smooth(points("0,0 0.38,-0.3 0.7,-0.05 1,0.9 1,0.9 0.66,0.8 0.38,0.82 0,1"))

// The shapes are exactly `span` wide and `length` tall, and start at zero.
pub fn draw(bird: Plumage, length: F64, span: F64) -> List<Shape> {
  plan = plan_for(bird.build)
  tail = Axis {
    from: at(0, plan.tail * length),
    to: at(0, length),
    width: plan.girth * length * 1.15,
  }

  right_wing = wing(plan, length, span / 2.0)
  outlines = [
    right_wing,
    mirrored(right_wing),
    tail.place(fanned(points(tail_outline(appearance.of(bird).tail)))),
    body(plan).map(point => point.times(length)),
    [at(0, 0), at(0.016, plan.head + 0.02), at(-0.016, plan.head + 0.02)].map(
      point => point.times(length)
    ),
  ]

  outlines.map(outline => filled(trimmed(outline, span / 2.0), ink).moved(at(span / 2.0, 0)))
}

// A wingspan that was mistyped, as in meters, can be narrower than the usual body.
fn trimmed(outline: [Point], reach: F64) -> List<Point> {
  outline.map(point => at(min(max(point.x, -reach), reach), point.y))
}

fn fanned(tail: [Point]) -> List<Point> {
  tail.map(point => at(point.x, point.y * (0.7 + 0.4 * point.x)))
}

fn mirrored(outline: [Point]) -> List<Point> {
  outline.reversed().map(point => at(-point.x, point.y))
}

fn wing(plan: Plan, length: F64, reach: F64) -> List<Point> {
  outline = if plan.is_pointed { pointed_wing } else { rounded_wing }
  tip = bounds_of(outline).right
  outline.map(point => at(point.x / tip * reach, (plan.wings + point.y * plan.chord) * length))
}

fn body(plan: Plan) -> List<Point> {
  skull = plan.head + 0.05
  right_side: List<Point> = [
    at(0.02, plan.head),
    at(plan.girth * 0.3, skull),
    at(plan.girth * 0.32, (skull + plan.wings) / 2.0),
    at(plan.girth * 0.5, plan.wings + 0.06),
    at(plan.girth * 0.42, plan.wings + plan.chord - 0.05),
    at(plan.girth * 0.2, plan.tail + 0.08),
  ]

  smooth(right_side + mirrored(right_side))
}

test "a flying bird measures just its wingspan and its length" {
  bounds = shapes.extent(draw(Plumage { build: each(Build.all) }, 100, 170))
  expect bounds.left.abs() + bounds.top.abs() < 0.001
  expect (bounds.right - 170.0).abs() + (bounds.bottom - 100.0).abs() < 0.001
}

test "it's no wider than even a very small wingspan" {
  bounds = shapes.extent(draw(Plumage { build: each(Build.all) }, 50, 10))
  expect bounds.left.abs() + (bounds.right - 10.0).abs() < 0.001
}
