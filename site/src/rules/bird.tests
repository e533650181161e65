import ./plumage { Presence }
import ./species { OtherPlumage, Species }
import ./values { Range }

test "seasons separate birds only if they share no month, however scarce" {
  season = Standard.season.as_trait()
  var winter = Species { id: 1, name: "Winter" }, summer = Species { id: 2, name: "Summer" }
  winter.year[0] = :common
  expect not separates(season, winter.whole(), summer.whole())
  summer.year[6] = :common
  expect separates(season, winter.whole(), summer.whole())
  summer.year[0] = :scarce
  expect not separates(season, winter.whole(), summer.whole())
}

test "measurements that only touch don't separate birds, whichever trait they're of" {
  trait = each(Standard.length, Standard.wingspan, Standard.bill_length).as_trait()
  var small = Species { id: 1, name: "Small" }, large = Species { id: 2, name: "Large" }
  small.recorded[trait.id] = :range(Range { low: 600, high: 700 })
  large.recorded[trait.id] = :range(Range { low: 700, high: 880 })
  expect not separates(trait, small.whole(), large.whole())
    and not separates(trait, large.whole(), small.whole())
  large.recorded[trait.id] = :range(Range { low: 701, high: 880 })
  expect separates(trait, small.whole(), large.whole())
    and separates(trait, large.whole(), small.whole())
}

// The first value is the main plumage's, and none stands for "the same".
fn showing(trait: Trait, main: Value, others: [Value?] = []) -> Bird {
  var bird = Species { id: 1, name: "Teal" }
  bird.recorded[trait.id] = main
  for at, own in others {
    var other = OtherPlumage { id: at + 1, name: "{at}" }
    if own is some(value) { other.own[trait.id] = value }
    bird.other_plumages.push(other)
  }

  bird.whole()
}

fn between(low: Int, high: Int) -> Value { :range(Range { low, high }) }

const call = Trait { id: "own-1", label: "Call", kind: :free_words, part: none }

test "a whole species' range covers the gap between its plumages" {
  length = Standard.length.as_trait()
  teal = showing(length, between(340, 380), [between(300, 330), none])
  expect teal.value("length") == between(300, 380)
  expect teal.drawn().value("length") == between(340, 380)
  expect not separates(length, teal, showing(length, between(332, 338)))
  expect separates(length, teal, showing(length, between(390, 410)))
}

test "a whole species has each word once, in plumage order" {
  teal = showing(call, :words(["krik", "peep"]), [Value.words(["quack", "krik"]), none])
  expect teal.value(call.id) == :words(["krik", "peep", "quack"])
}

test "a trait that's unknown in any plumage is unknown for the whole species" {
  (known, unknown) = (Value.words(["krik"]), each(Value.unknown, :words([]), :words(["not sure"])))
  teal = each(showing(call, known, [none, unknown]), showing(call, unknown, [known]))
  expect not teal.value(call.id).is_known()
  expect not separates(call, teal, showing(call, :words(["rattle"])))
}

test "a reading that only one plumage's words have still keeps the whole species from a mark" {
  // The second is also read as "no trill", which is lost when "trill" comes first.
  (male, female) = (Value.words(["trill"]), Value.words(["no quack", "trill"]))
  silent = showing(call, :words(["no trill"]))
  expect not separates(call, showing(call, female), silent)
  expect separates(call, showing(call, male.widened(female)), silent)
  expect not separates(call, showing(call, male, [female]), silent)
  expect not separates(call, silent, showing(call, male, [female]))
}

test "a month is common if it's common in any plumage, and else scarce if it's scarce in any" {
  var teal = Species { id: 1, name: "Teal" }, young = no_season
  for month, presence in [Presence.common, :scarce, :scarce, :absent] {
    teal.year[month] = presence
  }

  for month, presence in [Presence.scarce, :common, :absent, :scarce] { young[month] = presence }
  teal.other_plumages.push(OtherPlumage { id: 1, name: "juvenile", year: young })
  expect teal.whole().year()[..5] == [Presence.common, :common, :scarce, :scarce, :absent]
  teal.other_plumages.push(OtherPlumage { id: 2, name: "eclipse", year: no_season })
  expect teal.whole().year() == no_season and not teal.whole().value("season").is_known()
}

test "words tell a whole species from a bird only if they tell each of its plumages" {
  forms: List<Text> = ["trill", "quack", "no trill", "no quack", "3-5 notes", "4", "not sure"]
  lists: List<Value> =
    forms.flat_map(a => forms.map(b => Value.words(if a == b { [a] } else { [a, b] })))
  (male, female) = (each(lists), each(lists))
  for form in forms {
    other = showing(call, :words([form]))
    if separates(call, showing(call, male, [female]), other) {
      expect [male, female].all(value => separates(call, showing(call, value), other))
    }
  }
}
