import ./species { Species }
import ./values { Range }

test "seasons separate birds only if they share no month, however scarce" {
  season = Standard.season.as_trait()
  var winter = Species { id: 1, name: "Winter" }, summer = Species { id: 2, name: "Summer" }
  winter.year[0] = :common
  expect not separates(season, winter.whole(), summer.whole())
  summer.year[6] = :common
  expect separates(season, winter.whole(), summer.whole())
  summer.year[0] = :scarce
  expect not separates(season, winter.whole(), summer.whole())
}

test "measurements that only touch don't separate birds, whichever trait they're of" {
  trait = each(Standard.length, Standard.wingspan, Standard.bill_length).as_trait()
  var small = Species { id: 1, name: "Small" }, large = Species { id: 2, name: "Large" }
  small.recorded[trait.id] = :range(Range { low: 600, high: 700 })
  large.recorded[trait.id] = :range(Range { low: 700, high: 880 })
  expect not separates(trait, small.whole(), large.whole())
    and not separates(trait, large.whole(), small.whole())
  large.recorded[trait.id] = :range(Range { low: 701, high: 880 })
  expect separates(trait, small.whole(), large.whole())
    and separates(trait, large.whole(), small.whole())
}
