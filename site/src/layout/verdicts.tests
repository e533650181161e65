// Enters random species as the form would, and compares all that their plate says about them with a
// model. The model knows what was typed, and shares no code with the rules.
import random
import ../rules/comparison { max_birds }
import ../rules/entry { Entry }
import ../rules/guide { Guide, unsaved_id }
import ../rules/plate { Plate, Usage }
import ../rules/species { Species }
import ../rules/traits { Part, Standard, Trait }
import ./formats { Format }
import ./sheet
import ./strips { Strip }

// Every trait gets one of these values. `both` just overlaps the other two.
type Level = unknown | low | both | high

// A trait that's in play, with its level for each bird.
data Column { trait: Trait, usage: Usage, levels: List<Level> }

fn Column.separates(self, a: Int, b: Int) -> Bool {
  (@levels[a], @levels[b]) is (:low, :high) | (:high, :low)
}

// How the bird's value is typed, and how it should read.
fn Column.text(self, bird: Int) -> Text {
  texts: List<Text> = match @trait.kind {
    :measure(unit) => ["10–12 {unit}", "12–12.1 {unit}", "12.1–16 {unit}"]
    :choice(words) => [words[0], "{words[0]} or {words[1]}", words[1]]
    :free_words => ["bog", "bog or thicket", "thicket"]
    :season => ["Jan", "Jan, Jul", "Jul"]
  }

  if @levels[bird] == :unknown { "not recorded" } else { texts[Int(@levels[bird]) - 1] }
}

fn Column.enter(self, bird: Int, edit draft: Entry) {
  if @levels[bird] == :unknown { return }
  match @trait.kind {
    :measure(_) => draft.set_text(@trait.id, @text(bird).cut(' ').0)
    :choice(_) | :free_words => draft.set_words(@trait.id, [@text(bird)])
    :season => {
      if @levels[bird] != :high { draft.bird.year[0] = :common }
      if @levels[bird] != :low { draft.bird.year[6] = :scarce }
    }
  }
}

const letters = ["A", "B", "C", "D", "E", "F"]

fn up_to(count: Int) -> List<Int> { List.filled_by(count, it => Int(it)) }

fn Column.unlike(self, bird: Int) -> Text? {
  others = up_to(@levels.size).filter(other => @separates(bird, other))
  if others.is_empty() { none } else { "unlike {others.map(other => letters[other]).join(", ")}" }
}

fn Column.callout(self, bird: Int) -> Text? {
  noun = Standard.from_name(@trait.id)?.noun else ""
  phrase = if noun == "" { "{@trait.label}: {@text(bird)}" } else { "{@text(bird)} {noun}" }
  "{phrase} | {try @unlike(bird)}".lower_ascii()
}

fn pairs_among(birds: Int) -> List<(Int, Int)> {
  up_to(birds).flat_map(a => up_to(birds).filter(b => a < b).map(b => (a, b)))
}

fn count_settled(columns: [Column], birds: Int) -> Int {
  pairs_among(birds).count(((a, b)) => columns.any(it => it.separates(a, b)))
}

fn expect_fewest(marks: [Column], columns: [Column], birds: Int) {
  allowed = columns.filter(it => it.usage != :left_out)
  pinned = columns.filter(it => it.usage == :pinned)
  expect marks.all(it => allowed.has(it)) and pinned.all(it => marks.has(it))
  expect count_settled(marks, birds) == count_settled(allowed, birds)
  for bits in 0..1 << allowed.size {
    rivals = up_to(allowed.size).filter(at => (bits >> at) & 1 == 1).map(at => allowed[at])
    if rivals.size < marks.size and pinned.all(it => rivals.has(it)) {
      expect count_settled(rivals, birds) < count_settled(marks, birds)
    }
  }
}

fn words_in(drawn: [Strip]) -> List<Text> {
  items = drawn.flat_map(strip => strip.items)
  items.filter_map(item => if item is :label(label) { label.lines.join(" ") } else { none })
}

fn verdict(marks: [Column], a: Int, b: Int) -> Text {
  mark = marks.first_where(it => it.separates(a, b))
    else return "Unresolved: no trait shown here separates them"

  "{mark.trait.label}: {mark.text(a)} vs. {mark.text(b)}"
}

// Each bird's name comes somewhere among its own callouts, which take two labels each.
fn expect_callouts(drawn: [Strip], marks: [Column], birds: Int) {
  var labels = words_in(drawn).filter(it => not it.starts_with("Not drawn"))
  for bird in 0..birds {
    wanted = marks.filter_map(it => it.callout(bird))
    count = 1 + 2 * wanted.size
    expect count <= labels.size
    own = labels[..count].filter(it => it != "{letters[bird]}. Bird {bird}")
    expect own.chunks(2).map(it => it.join(" | ").lower_ascii()).sorted() == wanted.sorted()
    labels.remove_range(0, count)
  }

  expect labels == []
}

fn table_words(marks: [Column], birds: Int) -> List<Text> {
  var words = marks.map(it => it.trait.label)
  for bird in 0..birds {
    words.push("{letters[bird]}. Bird {bird}")
    for mark in marks {
      words.push(mark.text(bird))
      if mark.unlike(bird) is some(others) { words.push(others) }
    }
  }

  words
}

fn empty_guide() -> Guide {
  only_plate = Plate { id: 1, blocks: [:silhouettes, :comparison] }
  var book = Guide { species: [], plates: [only_plate], own_traits: [], last_id: 1 }
  book.add_trait("Weight", :measure("g"), none)
  for part in Part.all { book.add_trait("Own {part.name}", :free_words, part) }

  book
}

test "a plate's marks, key, callouts and table agree with a model" {
  set_time_limit(120s)
  var rng = random.new(each(0..150)), book = empty_guide()
  birds = 2 + rng.below(max_birds - 1)
  var in_play = book.traits()
  while in_play.size > 6 { _ = in_play.remove(rng.below(in_play.size)) }

  usages = [Usage.auto, :auto, :auto, :pinned, :left_out]
  levels = [Level.unknown, :low, :low, :both, :high, :high]
  columns = in_play.map(trait => Column {
    trait,
    usage: usages[rng.below(usages.size)],
    levels: List.filled_by(birds, _ => levels[rng.below(levels.size)]),
  })

  for column in columns { book.plates[0].set_usage(column.trait.id, column.usage) }
  for bird in 0..birds {
    var draft = Entry(Species { id: unsaved_id, name: "Bird {bird}" })
    for column in columns { column.enter(bird, edit draft) }
    finished = draft.finish(book.species, book.traits()) else panic("a sound entry was refused")
    book.save_species(finished, 1)
  }

  study = book.study(book.plates[0])
  marks = columns.filter(it => study.marks.has(it.trait))
  expect marks.map(it => it.trait) == study.marks
  expect_fewest(marks, columns, birds)

  (format, across) = each((Format.print, 4), (Format.phone, 2))
  laid_out = sheet.lay_out(book.plates[0], study, format)
  expect words_in(laid_out.pair_key[1..])
    == pairs_among(birds).flat_map(((a, b)) => ["Bird {a} vs. Bird {b}", verdict(marks, a, b)])
  expect_callouts(laid_out.sections[0].strips[1..], marks, birds)
  tables = marks.chunks(across).list().flat_map(it => table_words(it, birds))
  expect words_in(laid_out.sections[1].strips[1..])
    == if marks.is_empty() { ["There are no marks to compare."] } else { tables }
}
