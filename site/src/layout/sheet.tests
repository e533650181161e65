import random
import ../art/geometry { Bounds }
import ../helpers { labels_in, six_plumages, unresolved }
import ../rules/comparison { max_birds }
import ../rules/species { Species }
import ../rules/traits
import ../rules/values { Range, Tenths }
import ../samples/sample_birds
import ./strips { Item, Label }

fn label_bounds(label: Label) -> Bounds {
  width = label.lines.map(line => label.style.width(line)).max() else 0.0
  left = label.place.x - width * F64(Int(label.align)) / 2.0
  height = F64(label.lines.size) * label.style.line_height()
  Bounds { left, top: label.place.y, right: left + width, bottom: label.place.y + height }
}

// Plain shapes are left out, since rules and washes are meant to touch other things.
fn item_bounds(item: Item) -> Bounds? {
  match item {
    :shape(_) => none
    :picture(_, parts) => shapes.extent(parts)
    :label(label) => label_bounds(label)
  }
}

fn overlap(a: Bounds, b: Bounds) -> Bool {
  min(a.right, b.right) - max(a.left, b.left) > 0.01
    and min(a.bottom, b.bottom) - max(a.top, b.top) > 0.01
}

fn expect_tidy(birds: [Species], pinned: [Text], format: Format) {
  plate = Plate { id: 1, bird_ids: birds.map(bird => bird.whole().id), blocks: Block.all, pinned }
  expect_tidy_sheet(lay_out(plate, Study(plate, birds, traits.standard), format))
}

fn expect_tidy_sheet(laid_out: Sheet) {
  for strip in laid_out.strips() {
    boxes = strip.items.filter_map(item_bounds)
    for index, box in boxes {
      expect box.left > -0.01 and box.right < laid_out.format.width + 0.01
      expect box.top > -0.01 and box.bottom < strip.height + 0.01
      expect not boxes[..index].any(earlier => overlap(earlier, box))
    }
  }
}

test "no text or picture covers another or leaves the plate" {
  set_time_limit(120s)
  var rng = random.new(each(0..12)), birds = copy sample_birds.all
  rng.shuffle(edit birds)
  birds.truncate(1 + rng.below(max_birds))
  birds[0].name = "Wwwwwwwwwwwwwwwwwwwwwwwwwwwwww Northern Rough-winged Swallow"
  expect_tidy(birds, traits.standard.map(trait => trait.id), each(Format.all))
}

test "a plate with no birds, or with nothing recorded, is tidy too" {
  format = each(Format.all)
  expect_tidy([], [], format)
  expect_tidy([Species { id: 1, name: "One" }, Species { id: 2, name: "Two" }], [], format)
}

test "six plumages are tidy on a plate with every block, and each name is there in full" {
  var book = six_plumages()
  names = ["male", "female", "juvenile", "eclipse male", "chick", "first-winter female, worn"]
  format = each(Format.all)
  expect_tidy_sheet(lay_out(book.plates[0], book.study(book.plates[0]), format))

  book.show_plumages(1, 1)
  laid_out = lay_out(book.plates[0], book.study(book.plates[0]), format)
  expect_tidy_sheet(laid_out)
  for section in laid_out.sections.filter(it => it.block != :note) {
    for at, name in names {
      expect labels_in(section.strips).has("{"ABCDEF"[at..at + 1]}. Teal ({name})")
    }
  }

  key = labels_in(laid_out.pair_key[1..])
  expect key.size == 2 * 15
  expect key[28..] == ["Teal (chick) vs. Teal (first-winter female, worn)", unresolved]
}

test "the table says which birds each value rules out, and an unknown rules out none" {
  birds = ["Sharp-shinned Hawk", "Downy Woodpecker", "Hairy Woodpecker"].map(
    name => sample_birds.named(name)
  )
  plate = Plate {
    id: 1,
    bird_ids: birds.map(bird => bird.whole().id),
    blocks: [:comparison],
    pinned: ["bill_length"],
  }

  expect labels_in(lay_out(plate, Study(plate, birds, traits.standard), :print).sections[0].strips)
      .join(" | ")
    == [
      "MARKS SIDE BY SIDE | Bill shape | Bill length",
      "A. Sharp-shinned Hawk | hooked | unlike B, C | not recorded",
      "B. Downy Woodpecker | dagger | unlike A | 14–18 mm | unlike C",
      "C. Hairy Woodpecker | dagger | unlike A | 26–35 mm | unlike B",
    ].join(" | ")
}

fn picture_width(sheet: Sheet, wanted: Str) -> F64? {
  for item in sheet.strips().flat_map(strip => strip.items) {
    if item is :picture(name, parts) and name == wanted { return shapes.extent(parts).width() }
  }

  none
}

fn sized(id: Int, name: Str, length: Tenths, span: Tenths) -> Species {
  var bird = Species { id, name }
  bird.recorded["length"] = :range(Range { low: length, high: length })
  bird.recorded["wingspan"] = :range(Range { low: span, high: span })
  bird
}

test "both blocks of silhouettes are drawn to the scale that the bar shows" {
  birds = [
    sized(1, "Small", 100, 150),
    sized(2, "Large", 300, 700),
    Species { id: 3, name: "Unmeasured" },
  ]
  plate = Plate {
    id: 1,
    bird_ids: birds.map(bird => bird.whole().id),
    blocks: [:flight, :silhouettes],
  }

  sheet = lay_out(plate, Study(plate, birds, traits.standard), each(Format.all))
  centimeter = (picture_width(sheet, "Scale bar, 20 cm") else panic("there's no bar")) / 20.0
  names = [
    "Small",
    "Large",
    "Small in flight",
    "Large in flight",
    "Unmeasured",
    "Unmeasured in flight",
  ]
  widths = names.map(
    name => picture_width(sheet, name).map(width => (width / centimeter).to_fixed(1)) else "none"
  )

  // A perched songbird is tilted, so its posture is 101.4 wide for a length of 106.3.
  expect widths == ["9.5", "28.6", "15.0", "70.0", "none", "none"]
}
