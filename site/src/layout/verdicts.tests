// Enters random species as the form would, and compares all that their plate says about them with a
// model. The model knows what was typed, and shares no code with the rules.
import random
import ../helpers { labels_in, unresolved }
import ../rules/bird { BirdId }
import ../rules/comparison { max_birds }
import ../rules/entry { Entry }
import ../rules/guide { Guide, unsaved_id }
import ../rules/plate { Block, Plate, Usage }
import ../rules/species { Species }
import ../rules/traits { Part, Standard, Trait }
import ./formats { Format }
import ./sheet
import ./strips { Strip }

// Every trait gets one of these values. `both` just overlaps the other two.
type Level = unknown | low | both | high

// A trait that's in play. For each bird, it has the level of each plumage that the bird stands for.
data Column { trait: Trait, usage: Usage, levels: List<List<Level>> }

fn Column.separates(self, a: Int, b: Int) -> Bool {
  (@is_always(a, :low) and @is_always(b, :high)) or (@is_always(a, :high) and @is_always(b, :low))
}

fn Column.is_always(self, bird: Int, level: Level) -> Bool { @levels[bird].all(it => it == level) }

fn Column.text(self, bird: Int) -> Text { text_for(@trait, @levels[bird]) }

// How one level is typed, and how any of them together should read.
fn text_for(trait: Trait, levels: [Level]) -> Text {
  if levels.has(:unknown) { return "not recorded" }
  (has_low, has_high) = (levels.any(it => it != :high), levels.any(it => it != :low))
  (low, high): (Text, Text) = match trait.kind {
    :measure(unit) => {
      from = if levels.has(:low) { "10" } else if has_low { "12" } else { "12.1" }
      to = if levels.has(:high) { "16" } else if has_high { "12.1" } else { "12" }
      return "{from}–{to} {unit}"
    }
    :choice(words) => (words[0], words[1])
    :free_words => ("bog", "thicket")
    :season => ("Jan", "Jul")
  }

  if not has_low { return high }
  if not has_high { return low }
  if trait.kind == :season { return "{low}, {high}" }
  if levels[0] == :high { "{high} or {low}" } else { "{low} or {high}" }
}

fn enter(trait: Trait, level: Level, plumage_id: Int, edit draft: Entry) {
  draft.set_source(trait.id, if level == :unknown { :unknown } else { :own }, plumage_id)
  if level == :unknown { return }
  text = text_for(trait, [level])
  match trait.kind {
    :measure(_) => draft.set_text(trait.id, text.cut(' ').0, plumage_id)
    :choice(_) | :free_words => draft.set_words(trait.id, [text], plumage_id)
    :season => {
      if level != :high { draft.set_month(0, :common, plumage_id) }
      if level != :low { draft.set_month(6, :scarce, plumage_id) }
    }
  }
}

const letters = ["A", "B", "C", "D", "E", "F"]

fn up_to(count: Int) -> List<Int> { List.filled_by(count, it => Int(it)) }

fn Column.unlike(self, bird: Int) -> Text? {
  others = up_to(@levels.size).filter(other => @separates(bird, other))
  if others.is_empty() { none } else { "unlike {others.map(other => letters[other]).join(", ")}" }
}

fn Column.callout(self, bird: Int) -> Text? {
  noun = Standard.from_name(@trait.id)?.noun else ""
  phrase = if noun == "" { "{@trait.label}: {@text(bird)}" } else { "{@text(bird)} {noun}" }
  "{phrase} | {try @unlike(bird)}".lower_ascii()
}

fn pairs_among(birds: Int) -> List<(Int, Int)> {
  up_to(birds).flat_map(a => up_to(birds).filter(b => a < b).map(b => (a, b)))
}

fn count_settled(columns: [Column], birds: Int) -> Int {
  pairs_among(birds).count(((a, b)) => columns.any(it => it.separates(a, b)))
}

// How many marks there are, and how many of them are measurements or seasons.
fn effort(marks: [Column]) -> (Int, Int) {
  (marks.size, marks.count(it => it.trait.kind is :measure(_) | :season))
}

fn expect_fewest(marks: [Column], columns: [Column], birds: Int) {
  allowed = columns.filter(it => it.usage != :left_out)
  pinned = columns.filter(it => it.usage == :pinned)
  expect marks.all(it => allowed.has(it)) and pinned.all(it => marks.has(it))
  expect count_settled(marks, birds) == count_settled(allowed, birds)
  for bits in 0..1 << allowed.size {
    rivals = up_to(allowed.size).filter(at => (bits >> at) & 1 == 1).map(at => allowed[at])
    if effort(rivals) < effort(marks) and pinned.all(it => rivals.has(it)) {
      expect count_settled(rivals, birds) < count_settled(marks, birds)
    }
  }
}

fn verdict(marks: [Column], a: Int, b: Int) -> Text {
  mark = marks.first_where(it => it.separates(a, b)) else return unresolved

  "{mark.trait.label}: {mark.text(a)} vs. {mark.text(b)}"
}

// Each bird's name comes somewhere among its own callouts, which take two labels each.
fn expect_callouts(drawn: [Strip], marks: [Column], names: [Text]) {
  var labels =
    labels_in(drawn).filter(it => not it.starts_with("Not drawn") and it != "plumage 0 shown")
  for bird, name in names {
    wanted = marks.filter_map(it => it.callout(bird))
    count = 1 + 2 * wanted.size
    expect count <= labels.size
    own = labels[..count].filter(it => it != "{letters[bird]}. {name}")
    expect own.chunks(2).map(it => it.join(" | ").lower_ascii()).sorted() == wanted.sorted()
    labels.remove_range(0, count)
  }

  expect labels == []
}

fn table_words(marks: [Column], names: [Text]) -> List<Text> {
  var words = marks.map(it => it.trait.label)
  for bird, name in names {
    words.push("{letters[bird]}. {name}")
    for mark in marks {
      words.push(mark.text(bird))
      if mark.unlike(bird) is some(others) { words.push(others) }
    }
  }

  words
}

// With the key off, a pair has an entry just if the plate's blocks show nothing that separates it.
fn entries_left(blocks: [Block], marks: [Column], columns: [Column], names: [Text]) -> List<Text> {
  length = columns.first_where(it => it.trait.id == "length")
  pairs_among(names.size).flat_map(((a, b)) => {
    separating = marks.filter(it => it.separates(a, b)).map(it => it.trait.id)
    are_drawn = length is some(it) and it.levels[a][0] != :unknown and it.levels[b][0] != :unknown
    is_shown = (not separating.is_empty() and (blocks.has(:silhouettes) or blocks.has(:comparison)))
      or (separating.has("season") and blocks.has(:seasons))
      or (separating.has("wingspan") and blocks.has(:flight) and are_drawn)

    if is_shown { List<Text>() } else { ["{names[a]} vs. {names[b]}", verdict(marks, a, b)] }
  })
}

fn empty_guide() -> Guide {
  only_plate = Plate { id: 1, blocks: [:silhouettes, :comparison] }
  var book = Guide { species: [], plates: [only_plate], own_traits: [], last_id: 1 }
  book.add_trait("Weight", :measure("g"), none)
  for part in Part.all { book.add_trait("Own {part.name}", :free_words, part) }

  book
}

// Saves a species, puts it or one of its plumages on the plate, and returns what that's called.
fn add_bird(
  name: Str,
  plumages: Int,
  edit book: Guide,
  edit columns: List<Column>,
  edit rng: random.Rng,
) -> Text {
  var draft = Entry(Species { id: unsaved_id, name })
  for _ in 1..plumages { draft.add_plumage() }
  for id in 0..plumages { draft.rename_plumage(id, "plumage {id}") }

  chosen: Int? = if plumages > 1 and rng.below(3) == 0 { rng.below(plumages) } else { none }
  choices = [Level.unknown, :low, :low, :both, :high, :high]
  for edit column in columns {
    var levels = List<Level>()
    for id in 0..plumages {
      is_same = id > 0 and rng.below(2) == 0
      level = if is_same { levels[0] } else { choices[rng.below(choices.size)] }
      if not is_same { enter(column.trait, level, id, edit draft) }
      levels.push(level)
    }

    column.levels.push(if chosen is some(id) { [levels[id]] } else { levels })
  }

  finished = draft.finish(book.species, book.traits()) else panic("a sound entry was refused")
  book.save_species(finished, none)
  book.put_on_plate(BirdId { species: book.last_id, plumage: chosen }, 1)
  if chosen is some(id) { "{name} (plumage {id})" } else { name }
}

test "a plate's marks, key, callouts and table agree with a model" {
  set_time_limit(120s)
  var rng = random.new(each(0..150)), book = empty_guide()
  birds = 2 + rng.below(max_birds - 1)
  var in_play = book.traits()
  while in_play.size > 6 { _ = in_play.remove(rng.below(in_play.size)) }

  usages = [Usage.auto, :auto, :auto, :pinned, :left_out]
  var columns =
    in_play.map(trait => Column { trait, usage: usages[rng.below(usages.size)], levels: [] })
  for column in columns { book.plates[0].set_usage(column.trait.id, column.usage) }

  most_plumages = each(1, 3)
  var names = List<Text>()
  for bird in 0..birds {
    plumages = 1 + rng.below(most_plumages)
    names.push(add_bird("Bird {bird}", plumages, edit book, edit columns, edit rng))
  }

  study = book.study(book.plates[0])
  marks = columns.filter(it => study.marks.has(it.trait))
  expect marks.map(it => it.trait) == study.marks
  expect_fewest(marks, columns, birds)

  (format, across) = each((Format.print, 4), (Format.phone, 2))
  laid_out = sheet.lay_out(book.plates[0], study, format)
  expect labels_in(laid_out.pair_key[1..])
    == pairs_among(birds).flat_map(((a, b)) => ["{names[a]} vs. {names[b]}", verdict(marks, a, b)])
  expect_callouts(laid_out.sections[0].strips[1..], marks, names)
  tables = marks.chunks(across).list().flat_map(it => table_words(it, names))
  expect labels_in(laid_out.sections[1].strips[1..])
    == if marks.is_empty() { ["There are no marks to compare."] } else { tables }

  keyless = Plate {
    ..book.plates[0],
    shows_key: false,
    blocks: Block.all.filter(_ => rng.below(3) == 0),
  }

  expect labels_in(sheet.lay_out(keyless, book.study(keyless), format).pair_key)
    == entries_left(keyless.blocks, marks, columns, names)
}
