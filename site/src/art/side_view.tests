import ../rules/looks { Build }
import ../rules/traits { Standard }
import ../rules/values { Range }
import ../samples/sample_birds { named }

fn longest_reach(figure: Figure) -> F64 {
  points = figure.bird.flat_map(shape => shape.points)
  bill_tip = points.min_by(point => point.x) else panic("nothing was drawn")
  points.map(point => bill_tip.distance(point)).max() else 0.0
}

test "a bird with a straight neck measures its length from bill to tail" {
  expect (longest_reach(draw(named("Field Sparrow").main(), 200.0)) - 200.0).abs() < 3.0
}

fn path_length(path: [Point]) -> F64 {
  var length = 0.0
  for index in 1..path.size { length += path[index - 1].distance(path[index]) }

  length
}

// The point of a part that's furthest from the bird's face.
fn tip_of(figure: Figure, part: Part) -> Point {
  shape =
    figure.bird.first_where(it => contains(it, figure.anchor(part))) else panic("a part is missing")
  shape.points.max_by(point => point.distance(figure.anchor(:face))) else panic("a part is empty")
}

test "every build measures its length along its neck, whether or not its bill is recorded" {
  var bird = Plumage { build: each(Build.all) }
  bird.recorded["bill_shape"] = :words(["dagger"])
  bird.recorded["tail_shape"] = :words(["rounded"])
  pose = postures.of(bird.build)
  spine = [pose.bill.from] + pose.bends + [pose.tail.to]
  var bill_tip = pose.bill.to
  if each(false, true) {
    // A bill of 100 mm on a bird of 40 cm is a third as long as the rest of it.
    bird.recorded["length"] = :range(Range { low: 400, high: 400 })
    bird.recorded["bill_length"] = :range(Range { low: 1000, high: 1000 })
    bill_tip = pose.bill.point(at(path_length(spine) / 3.0 / spine[0].distance(bill_tip), 0))
  }

  // A bent neck brings the two tips nearer than the bird's length, by this much.
  bend = bill_tip.distance(pose.tail.to) / path_length([bill_tip] + spine)
  figure = draw(bird, 100.0)
  expect (tip_of(figure, :bill).distance(tip_of(figure, :tail)) / bend - 100.0).abs() < 1.5
}

test "every build takes up about as much room as its length" {
  figure = draw(Plumage { build: each(Build.all) }, 100.0)
  expect 75.0 < max(figure.width, figure.height) <= 104.0
}

test "a recorded bill takes its share of the length" {
  pose = postures.of(:shorebird)
  bill = bill_axis(named("Long-billed Curlew").main(), pose)
  length = bill.from.distance(bill.to)
  expect (length / (length + pose.body_length()) - 166.0 / 575.0).abs() < 0.001
}

fn contains(shape: Shape, spot: Point) -> Bool {
  var crossings = 0
  for index, a in shape.points {
    b = shape.points[(index + 1) % shape.points.size]
    spans = (a.y > spot.y) != (b.y > spot.y)
    if spans and spot.x < a.x + (b.x - a.x) * (spot.y - a.y) / (b.y - a.y) { crossings += 1 }
  }

  crossings % 2 == 1
}

test "a recorded color shows at its own part's anchor" {
  trait = each(Standard.all.filter(it => it.name.ends_with("_color")))
  var bird = Plumage { build: each(Build.all) }
  bird.recorded[trait.name] = :words(["blue"])
  figure = draw(bird, 100.0)
  spot = figure.anchor(trait.part else panic("a color has no part"))
  paint = figure.bird.last_where(shape => shape.fill is not none and contains(shape, spot))?.fill

  // Bare canvas has more red than blue.
  expect paint is some(rgb) and (rgb & 0xff) > (rgb >> 16)
}
