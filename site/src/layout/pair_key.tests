import ../helpers { full_plate, labels_in, sheet_for, wholes }
import ../rules/plate { Block }
import ../rules/species { Species }
import ../rules/traits
import ../rules/values { Range }
import ../samples/sample_guide { first_guide }

test "the switch changes nothing above the key" {
  set_time_limit(120s)
  (shown, format) = (each(first_guide.plates + [full_plate()]), each(Format.all))
  (on, off) = (sheet_for(shown, format), sheet_for(Plate { ..shown, shows_key: false }, format))
  expect off.title == on.title and off.sections == on.sections
}

test "with the key off, only an unresolved pair of the fifteen is left" {
  keyless = Plate { ..full_plate(), shows_key: false }
  expect labels_in(lay_out(keyless, first_guide.study(keyless), each(Format.all)))
    == ["Alder Flycatcher vs. Willow Flycatcher", helpers.unresolved]
}

// Only its season and its wingspan can tell it from another.
fn tern(id: Int, month: Int, span: Range) -> Species {
  var bird = Species { id, name: "Tern {id}" }
  bird.year[month] = :common
  bird.recorded["length"] = :range(Range { low: 300, high: 350 })
  bird.recorded["wingspan"] = :range(span)
  bird
}

fn terns() -> List<Species> {
  (short, long) = (Range { low: 700, high: 750 }, Range { low: 800, high: 850 })
  [tern(1, 0, short), tern(2, 6, short), tern(3, 0, long)]
}

fn left_at_foot(birds: [Species], blocks: [Block]) -> List<Text> {
  keyless = Plate { id: 1, bird_ids: wholes([1, 2, 3]), blocks, shows_key: false }
  labels_in(lay_out(keyless, Study(keyless, birds, traits.standard), :phone))
}

const by_season: List<Text> = ["Tern 1 vs. Tern 2", "Season: Jan vs. Jul"]
const by_wingspan: List<Text> = ["Tern 1 vs. Tern 3", "Wingspan: 70–75 cm vs. 80–85 cm"]
const by_either: List<Text> = ["Tern 2 vs. Tern 3", "Wingspan: 70–75 cm vs. 80–85 cm"]

test "with the key off, a pair keeps its entry until some block shows one of its marks" {
  expect left_at_foot(terns(), []) == by_season + by_wingspan + by_either
  expect left_at_foot(terns(), [:note]) == by_season + by_wingspan + by_either
  expect left_at_foot(terns(), [:seasons]) == by_wingspan
  expect left_at_foot(terns(), [:flight]) == by_season
  expect left_at_foot(terns(), [:seasons, :flight]) == []
  expect left_at_foot(terns(), [:silhouettes]) == []
  expect left_at_foot(terns(), [:comparison]) == []
}

test "a bird that can't be drawn in flight doesn't show its wingspan there" {
  var birds = terns()
  _ = birds[each(0, 2)].recorded.swap_remove("length")
  expect left_at_foot(birds, [:seasons, :flight]) == by_wingspan
}
