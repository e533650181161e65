import ../rules/looks { Build }
import ../rules/traits { Standard }
import ../samples/sample_birds { named }

fn longest_reach(figure: Figure) -> F64 {
  points = figure.bird.flat_map(shape => shape.points)
  bill_tip = points.min_by(point => point.x) else panic("nothing was drawn")
  points.map(point => bill_tip.distance(point)).max() else 0.0
}

test "a bird with a straight neck measures its length from bill to tail" {
  expect (longest_reach(draw(named("Field Sparrow"), 200.0)) - 200.0).abs() < 3.0
}

test "every build takes up about as much room as its length" {
  figure = draw(Species { id: 1, name: "Unknown", build: each(Build.all) }, 100.0)
  expect 75.0 < max(figure.width, figure.height) <= 104.0
}

test "a recorded bill takes its share of the length" {
  pose = postures.of(:shorebird)
  bill = bill_axis(named("Long-billed Curlew"), pose)
  length = bill.from.distance(bill.to)
  expect (length / (length + pose.body_length()) - 166.0 / 575.0).abs() < 0.001
}

fn contains(shape: Shape, spot: Point) -> Bool {
  var crossings = 0
  for index, a in shape.points {
    b = shape.points[(index + 1) % shape.points.size]
    spans = (a.y > spot.y) != (b.y > spot.y)
    if spans and spot.x < a.x + (b.x - a.x) * (spot.y - a.y) / (b.y - a.y) { crossings += 1 }
  }

  crossings % 2 == 1
}

test "a recorded color shows at its own part's anchor" {
  trait = each(Standard.all.filter(it => it.name.ends_with("_color")))
  var bird = Species { id: 1, name: "Any", build: each(Build.all) }
  bird.recorded[trait.name] = :words(["blue"])
  figure = draw(bird, 100.0)
  spot = figure.anchor(trait.part else panic("a color has no part"))
  paint = figure.bird.last_where(shape => shape.fill is not none and contains(shape, spot))?.fill

  // Bare canvas has more red than blue.
  expect paint is some(rgb) and (rgb & 0xff) > (rgb >> 16)
}
