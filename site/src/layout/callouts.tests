import ../rules/traits { Standard }
import ../samples/sample_birds

test "each flag points at its own part, and marks on one part share a flag" {
  figure = side_view.draw(sample_birds.named("Willet").main(), 150.0)
  marks = [Standard.bill_shape, :wing_pattern, :bill_color].map(it => Callout {
    trait: it.as_trait(),
    unlike: [1],
  })

  found = flags(Part.all, marks, figure, 20.0, 220.0)
  expect found.map(flag => flag.anchor)
    == [Part.wing, :bill].map(part => figure.anchor(part).plus(at(20, 0)))
  expect found.map(flag => flag.callouts.size) == [1, 2]
}
