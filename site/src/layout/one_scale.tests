// Measures the birds on finished plates against their scale bars, as a reader with a ruler would.
import ../art/geometry { Bounds, bounds_of }
import ../art/shapes { Shape, extent }
import ../art/side_view
import ../helpers { ducks }
import ../rules/comparison { max_birds }
import ../rules/looks { Build }
import ../rules/plate { Block, Plate }
import ../rules/species { Species }
import ../rules/study { Study }
import ../rules/traits
import ../rules/values { Range }
import ../samples/sample_birds
import ./formats { Format }
import ./sheet { Sheet }

data Picture { name: Text, parts: List<Shape> }

fn pictures_on(laid_out: Sheet) -> List<Picture> {
  items = laid_out.in_one_piece().items
  items.filter_map(item => if item is :picture(name, parts) {
    Picture { name, parts }
  } else {
    none
  })
}

fn parts_of(pictures: [Picture], name: Str) -> List<Shape> {
  pictures.first_where(it => it.name == name)?.parts else panic("a bird wasn't drawn")
}

fn is_close(a: F64, b: F64) -> Bool { (a - b).abs() <= b.abs() * 1e-6 + 1e-10 }

// How long each scale bar says that a centimeter is.
fn centimeters(pictures: [Picture]) -> List<F64> {
  pictures.filter_map(it => {
    stated = try it.name.strip_prefix("Scale bar, ")?.strip_suffix(" cm")?.to_float()
    extent(it.parts).width() / stated
  })
}

fn recorded_centimeters(bird: Species, measure: Str) -> F64 {
  some(:range(range)) = bird.recorded.get(measure) else panic("a bird has no size")
  F64((range.low + range.high) / 2) / 10.0
}

// side_view.tests shows that the pattern measures its length from bill to tail.
fn expect_perched(parts: [Shape], bird: Species, length: F64) {
  pattern = side_view.draw(bird.main(), 100.0).bird
  expect parts.size == pattern.size
  expect is_enlarged(extent(parts), extent(pattern), length / 100.0)
  for layer, part in parts {
    expect is_enlarged(bounds_of(part.points), bounds_of(pattern[layer].points), length / 100.0)
  }
}

fn is_enlarged(drawn: Bounds, pattern: Bounds, factor: F64) -> Bool {
  is_close(drawn.width(), pattern.width() * factor)
    and is_close(drawn.height(), pattern.height() * factor)
}

fn expect_one_scale(birds: [Species], blocks: [Block], is_solid: Bool, format: Format) {
  plate = Plate { id: 1, bird_ids: birds.map(bird => bird.whole().id), blocks, is_solid }
  pictures = pictures_on(sheet.lay_out(plate, Study(plate, birds, traits.standard), format))
  bars = centimeters(pictures)
  expect bars.size == blocks.size and bars.all(bar => is_close(bar, bars[0]))

  for bird in birds {
    length = recorded_centimeters(bird, "length") * bars[0]
    expect_perched(parts_of(pictures, bird.name), bird, length)
    if blocks.has(:flight) {
      flying = extent(parts_of(pictures, "{bird.name} in flight"))
      expect is_close(flying.height(), length)
      expect is_close(flying.width(), recorded_centimeters(bird, "wingspan") * bars[0])
    }
  }
}

fn measured(id: Int, build: Build, length: Range, span: Range) -> Species {
  var bird = Species { id, name: "Bird {id}", build }
  bird.recorded["length"] = :range(length)
  bird.recorded["wingspan"] = :range(span)
  bird
}

test "every build is to scale in every place on a plate, in color and in ink" {
  set_time_limit(120s)
  first_build = each(0..Build.all.size)
  birds = List.filled_by(max_birds, place => {
    build = Build.all[(first_build + place) % Build.all.size]
    measured(
      place,
      build,
      Range { low: 120, high: 140 + place * 230 },
      Range { low: 200, high: 1500 - place * 170 },
    )
  })

  expect_one_scale(birds, [:silhouettes, :flight], each(false, true), each(Format.all))
}

test "so is each sample, with all of its markings" {
  set_time_limit(120s)
  birds = each(sample_birds.all.chunks(5).list())
  expect_one_scale(birds, [:silhouettes], each(false, true), each(Format.all))
}

// The form and backups refuse a length or a wingspan of zero.
type BodySize = Range where it.low >= 1
type Flock = List<(Build, BodySize, BodySize)> where 1 <= it.size <= max_birds

test "and so are birds of any size" (flock: Flock, is_solid: Bool, format: Format) {
  set_time_limit(120s)
  birds = List.filled_by(flock.size, id => measured(id, flock[id].0, flock[id].1, flock[id].2))
  expect_one_scale(birds, [:flight, :silhouettes], is_solid, format)
}

test "a scale bar is labeled with the length that it stands for" {
  bird = sample_birds.named(each("Field Sparrow", "Great Egret"))
  plate = Plate { id: 1, bird_ids: [bird.whole().id] }
  laid_out = sheet.lay_out(plate, Study(plate, [bird], traits.standard), each(Format.all))
  [.., :picture(name, _), :label(label)] =
    laid_out.sections[0].strips[0].items else panic("there's no bar")
  expect name == "Scale bar, {label.lines.join(" ")}"
}

test "a plumage is drawn at its own size and in its own colors, and a whole species as its main one" {
  var book = ducks()
  shows_plumages = each(false, true)
  if shows_plumages { book.show_plumages(1, 1) }
  pictures =
    pictures_on(sheet.lay_out(book.plates[0], book.study(book.plates[0]), each(Format.all)))
  [centimeter] = centimeters(pictures) else panic("there should be one bar")

  // The female is brown-crowned and black-billed, like a Garganey.
  (male, garganey) = (book.species[0], book.species[1])
  teals: List<(Text, Species, F64)> = if shows_plumages {
    [("Teal (male)", male, 36.0), ("Teal (female)", garganey, 31.5)]
  } else {
    [("Teal", male, 36.0)]
  }

  for (name, lookalike, length) in teals + [("Garganey", garganey, 39.0)] {
    parts = parts_of(pictures, name)
    expect_perched(parts, lookalike, length * centimeter)
    expect parts.map(it => it.fill)
      == side_view.draw(lookalike.main(), 100.0).bird.map(it => it.fill)
  }
}
