// The one scale at which everything on a plate is drawn.
import ./values { Tenths, max_tenths }

// A unit of the page has this many steps, which keeps the scale a whole number above zero for even
// the largest size that can be recorded.
const steps_per_unit = max_tenths + 1

pub type Room = Int where 1 <= it <= 10_000

// Nothing that's drawn has a size of zero.
pub type Millimeters = Tenths where it >= 1

// Something of a real size that has to fit in so many units of the page.
pub data Demand { millimeters: Millimeters, room: Room }

pub type Scale { steps_per_millimeter: Int }
  where 1 <= steps_per_millimeter <= 10_000 * steps_per_unit

// The largest scale at which everything fits.
pub fn Scale.fitting(demands: [Demand]) -> Scale {
  claim every demand in demands {
    result.steps(demand.millimeters) <= demand.room * steps_per_unit
  }

  claim demands.is_empty() or any demand in demands {
    (result.steps_per_millimeter + 1) * demand.millimeters > demand.room * steps_per_unit
  }

  tightest = demands.min_by(largest_for) else return Scale { steps_per_millimeter: steps_per_unit }
  Scale { steps_per_millimeter: largest_for(tightest) }
}

fn largest_for(demand: Demand) -> Int { demand.room * steps_per_unit / demand.millimeters }

fn Scale.steps(self, millimeters: Tenths) -> Int { millimeters * @steps_per_millimeter }

pub proof fn keeps_proportions(scale: Scale, a: Millimeters, b: Millimeters) {
  claim scale.steps(a) * b == scale.steps(b) * a

  // No bird vanishes, and the smaller of two never looks as large as the other.
  claim scale.steps(a) > 0
  claim if a < b { scale.steps(a) < scale.steps(b) }
}

// How long a real size is on the page.
pub fn Scale.units(self, millimeters: Tenths) -> F64 {
  spec exact = F64(@steps(millimeters))
  claim (result * F64(steps_per_unit) - exact).abs() <= exact * 1e-12

  F64(@steps(millimeters)) / F64(steps_per_unit)
}

// The longest round length, such as 5 cm or 20 cm, whose bar fits in `room`.
pub fn Scale.bar_millimeters(self, room: Room) -> Millimeters {
  var best: Millimeters = 1
  for power in 0..7 {
    for digit in [1, 2, 5] {
      length = Millimeters(digit * 10.pow(power))
      if @steps(length) <= room * steps_per_unit { best = length }
    }
  }

  best
}

test "the tightest fit sets the scale for everything" {
  scale =
    Scale.fitting([Demand { millimeters: 100, room: 200 }, Demand { millimeters: 600, room: 300 }])
  expect scale.units(600) == 300.0
  expect scale.units(100) == 50.0
  expect scale.bar_millimeters(120) == 200
}
