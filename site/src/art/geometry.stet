// Points and polygons, out of which every picture is made. As in SVG, y grows downward.
import math { tau }

pub data Point { x: F64, y: F64 }
pub data Bounds { left: F64, top: F64, right: F64, bottom: F64 }

pub fn at(x: F64, y: F64) -> Point { Point { x, y } }

pub fn Point.plus(self, other: Point) -> Point { at(@x + other.x, @y + other.y) }
pub fn Point.minus(self, other: Point) -> Point { at(@x - other.x, @y - other.y) }
pub fn Point.times(self, factor: F64) -> Point { at(@x * factor, @y * factor) }

pub fn Point.distance(self, other: Point) -> F64 {
  gap = other.minus(self)
  (gap.x * gap.x + gap.y * gap.y).sqrt()
}

pub fn Bounds.width(self) -> F64 { @right - @left }
pub fn Bounds.height(self) -> F64 { @bottom - @top }

pub fn bounds_of(points: [Point]) -> Bounds {
  first = points.first() else at(0.0, 0.0)
  var bounds = Bounds { left: first.x, top: first.y, right: first.x, bottom: first.y }
  for point in points {
    bounds.left = min(bounds.left, point.x)
    bounds.top = min(bounds.top, point.y)
    bounds.right = max(bounds.right, point.x)
    bounds.bottom = max(bounds.bottom, point.y)
  }

  bounds
}

// Reads points that are written in the source, as in "0,0 4,1.5".
pub fn points(text: Str) -> List<Point> {
  text.words().list().map(pair => {
    (x, y) = pair.cut(',')
    at(x.to_float() else panic("a point has no x"), y?.to_float() else panic("a point has no y"))
  })
}

// A line with a width, along which a part such as a wing or a tail is laid out.
pub data Axis { from: Point, to: Point, width: F64 }

// In `local`, x runs from 0 to 1 along the axis, and y from -0.5 to 0.5 across its width.
pub fn Axis.point(self, local: Point) -> Point {
  along = @to.minus(@from)
  across = at(-along.y, along.x).times(@width / max(@from.distance(@to), 1e-9))
  @from.plus(along.times(local.x)).plus(across.times(local.y))
}

pub fn Axis.place(self, locals: [Point]) -> List<Point> { locals.map(local => @point(local)) }

pub fn Axis.oval(self) -> List<Point> { @place(circle(at(0.5, 0.0), 0.5)) }

pub fn circle(center: Point, radius: F64) -> List<Point> {
  sides = 32
  List.filled_by(sides, side => {
    angle = tau * F64(side) / F64(sides)
    center.plus(at(angle.cos(), angle.sin()).times(radius))
  })
}

const bar = points("0,-0.5 1,-0.5 1,0.5 0,0.5")

pub fn line(from: Point, to: Point, width: F64) -> List<Point> {
  Axis { from, to, width }.place(bar)
}

pub fn rectangle(left: F64, top: F64, width: F64, height: F64) -> List<Point> {
  [at(left, top), at(left + width, top), at(left + width, top + height), at(left, top + height)]
}

// A closed Catmull-Rom curve through the points. A point that's given twice is a corner.
pub fn smooth(through: [Point]) -> List<Point> {
  (count, steps) = (through.size, 6)
  var curve = List<Point>()
  for index, start in through {
    end = through[(index + 1) % count]
    if start == end { continue }
    leaving = end.minus(through[(index + count - 1) % count]).times(0.5)
    arriving = through[(index + 2) % count].minus(start).times(0.5)
    for step in 0..steps {
      t = F64(step) / F64(steps)
      bend = leaving.times(t * (1.0 - t) * (1.0 - t)).minus(arriving.times(t * t * (1.0 - t)))
      curve.push(start.plus(end.minus(start).times(t * t * (3.0 - 2.0 * t))).plus(bend))
    }
  }

  curve
}

// The part of `shape` that's inside `window`, which has to be convex and run clockwise.
pub fn clip(shape: [Point], window: [Point]) -> List<Point> {
  var kept: List<Point> = shape
  for index, corner in window { kept = cut(kept, corner, window[(index + 1) % window.size]) }

  kept
}

// Keeps what's on the right of someone who walks from `from` to `to`.
fn cut(shape: [Point], from: Point, to: Point) -> List<Point> {
  edge = to.minus(from)
  depths = shape.map(point => edge.x * (point.y - from.y) - edge.y * (point.x - from.x))
  var kept = List<Point>()
  for index, point in shape {
    next = (index + 1) % shape.size
    if depths[index] >= 0.0 { kept.push(point) }
    if (depths[index] >= 0.0) != (depths[next] >= 0.0) {
      share = depths[index] / (depths[index] - depths[next])
      kept.push(point.plus(shape[next].minus(point).times(share)))
    }
  }

  kept
}

test "clipping keeps just what two shapes share" {
  square = rectangle(0.0, 0.0, 4.0, 4.0)
  shared = clip(square, rectangle(2.0, 1.0, 8.0, 8.0))
  expect bounds_of(shared) == Bounds { left: 2.0, top: 1.0, right: 4.0, bottom: 4.0 }
  expect clip(square, circle(at(9.0, 9.0), 1.0)) == []
}

expect line(at(0.0, 1.0), at(4.0, 1.0), 2.0) == rectangle(0.0, 0.0, 4.0, 2.0)
expect smooth(points("0,0 4,0 2,3")).has(at(2.0, 3.0))
