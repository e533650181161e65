// A plate as its author has set it up, and the study that follows from that.
import json { Json }
import ./bird { Bird, BirdId, separates }
import ./comparison { Pair, choose_marks, has_pair, is_truthful, max_birds, pairs_of, tell_apart }
import ./species { Species, find_bird }
import ./traits { Standard, Trait }

pub table Block | label: Str    | hint: Str {
  silhouettes   | "Silhouettes" | "To scale, with callouts"
  seasons       | "Season bars" | "When each is present"
  comparison    | "Comparison"  | "The marks, side by side"
  flight        | "In flight"   | "Wingspans, to scale"
  note          | "Note"        | "A few words of your own"
}

// Whether a trait is used as a mark on a plate.
pub table Usage | label: Str {
  auto          | "Auto"
  pinned        | "Always"
  left_out      | "Never"
}

// `pinned` traits are always shown, and those `left_out` never are.
pub data Plate {
  key id: Int,
  title: Text = "",
  bird_ids: List<BirdId> = [],
  blocks: List<Block> = [:silhouettes],
  pinned: List<Text> = [],
  left_out: List<Text> = [],
  note: Text = "",
  is_solid: Bool = false,
  shows_key: Bool = true,
} where bird_ids.size <= max_birds

pub Plate is Json {
  version = 2
  fn upgrade(take old: PlateV1) -> Plate {
    Plate {
      id: old.id,
      title: old.title,
      bird_ids: old.bird_ids.map(species => BirdId { species }),
      blocks: old.blocks,
      pinned: old.pinned,
      left_out: old.left_out,
      note: old.note,
      is_solid: old.is_solid,
    }
  }
}

// A plate as it was saved before there were plumages.
data PlateV1 {
  key id: Int,
  title: Text = "",
  bird_ids: List<Int> = [],
  blocks: List<Block> = [:silhouettes],
  pinned: List<Text> = [],
  left_out: List<Text> = [],
  note: Text = "",
  is_solid: Bool = false,
} where bird_ids.size <= max_birds

pub PlateV1 is Json

pub fn Plate.name(self) -> Text {
  if @title.is_blank() { "Untitled plate" } else { @title.trim() }
}

// No plumage is on a plate twice, whether by itself or in its whole species.
pub fn can_share_plate(a: BirdId, b: BirdId) -> Bool {
  a.species != b.species or ((a.plumage, b.plumage) is (some(x), some(y)) and x != y)
}

// Two birds of one species are always two different plumages, so neither is the whole of it.
pub spec fn repeats_nothing(ids: [BirdId]) -> Bool {
  every later in 0..ids.size {
    every earlier in 0..later {
      if ids[earlier].species == ids[later].species {
        ids[earlier].plumage is not none
          and ids[later].plumage is not none
          and ids[earlier].plumage != ids[later].plumage
      }
    }
  }
}

// Does nothing if the bird can't share the plate with one that's there, or the plate is full.
pub fn Plate.add_bird(edit self, id: BirdId) {
  claim if repeats_nothing(old @bird_ids) { repeats_nothing(@bird_ids) }

  if @bird_ids.size < max_birds and @bird_ids.all(other => can_share_plate(other, id)) {
    @bird_ids.push(id)
  }
}

pub fn Plate.remove_bird(edit self, id: BirdId) { @bird_ids.retain(other => other != id) }

// Whether the plate would still hold its birds if one of them made way for `count`.
pub fn Plate.has_room_to_show(self, count: Size) -> Bool { @bird_ids.size - 1 + count <= max_birds }

// Puts all of a species' plumages in its place, unless they wouldn't fit.
pub fn Plate.show_plumages(edit self, bird: Species) {
  position = @bird_ids.find(BirdId { species: bird.id }) else return
  ids = bird.plumage_birds().map(it => it.id)
  if ids.is_empty() or not @has_room_to_show(ids.size) { return }
  @bird_ids = @bird_ids[..position] + ids + @bird_ids[position + 1..]
}

// Takes off any plumage that the species no longer has. If it's down to one, that's the species.
pub fn Plate.keep_up_with(edit self, bird: Species) {
  @bird_ids.retain(
    id => id.species != bird.id
      or id.plumage is none
      or bird.plumages().any(it => it.id == id.plumage)
  )
  if not bird.other_plumages.is_empty() { return }
  for edit id in @bird_ids {
    if id.species == bird.id { id.plumage = none }
  }
}

// Puts a block just ahead of another, or else last, and moves it if it's already on the plate.
pub fn Plate.place_block(edit self, block: Block, ahead_of: Block?) {
  @remove_block(block)
  position = @blocks.find_where(other => other == ahead_of) else @blocks.size
  @blocks.insert(position, block)
}

pub fn Plate.remove_block(edit self, block: Block) { @blocks.retain(other => other != block) }

pub fn Plate.usage(self, trait_id: Str) -> Usage {
  if @left_out.has(trait_id) { :left_out } else if @pinned.has(trait_id) { :pinned } else { :auto }
}

pub fn Plate.set_usage(edit self, trait_id: Str, usage: Usage) {
  @pinned.retain(id => id != trait_id)
  @left_out.retain(id => id != trait_id)
  match usage {
    :auto => {}
    :pinned => @pinned.push(trait_id)
    :left_out => @left_out.push(trait_id)
  }
}

// The birds on a plate, the marks that are shown, and the verdict on each pair. It's never saved,
// so it can't fall behind the records that it comes from.
pub type Study {
  pub readonly birds: List<Bird>,
  pub readonly marks: List<Trait>,
  pub readonly pairs: List<Pair>,
}
  claim every second in 0..@birds.size {
    every first in 0..second { has_pair(@pairs, first, second) }
  }
  claim every pair in @pairs { is_truthful(pair, @birds, @marks) }

pub fn Plate.study(self, library: [Species], traits: [Trait]) -> Study {
  // A pair is unresolved only if every trait that separates it was left out by the author.
  claim every a in result.birds {
    every b in result.birds {
      if tell_apart(@usable(traits), a, b) { tell_apart(result.marks, a, b) }
    }
  }

  // The study is of just the birds that were chosen.
  claim every bird in result.birds { @bird_ids.has(bird.id) }
  claim every id in @bird_ids {
    if find_bird(library, id) is some(bird) { result.birds.has(bird) }
  }

  claim every mark in result.marks { traits.has(mark) and not @left_out.has(mark.id) }
  claim every trait in traits {
    if @pinned.has(trait.id) and not @left_out.has(trait.id) { result.marks.has(trait) }
  }

  birds = @bird_ids.filter_map(id => find_bird(library, id))
  marks = choose_marks(birds, @usable(traits), @pinned)
  Study { pairs: pairs_of(birds, marks), birds, marks }
}

// A plate has the same birds, marks and verdicts with its key on or off.
pub proof fn key_changes_no_mark(plate: Plate, library: [Species], traits: [Trait]) {
  claim Plate { ..plate, shows_key: false }.study(library, traits)
    == Plate { ..plate, shows_key: true }.study(library, traits)
}

fn Plate.usable(self, traits: [Trait]) -> List<Trait> {
  claim every trait in traits { result.has(trait) or @left_out.has(trait.id) }

  traits.filter(trait => not @left_out.has(trait.id))
}

// The pairs that have an entry at the plate's foot. Each pair has to be shown a mark or flagged, so
// even with the key off, one stays there unless a block shows what separates it.
pub fn Plate.pairs_at_foot(self, study: Study) -> List<Pair> {
  claim if @shows_key { result == study.pairs }
  claim every pair in result { study.pairs.has(pair) }

  // With the key off, callouts or the table leave just the flags.
  claim if not @shows_key and (@blocks.has(:silhouettes) or @blocks.has(:comparison)) {
    every pair in result { pair.marks.is_empty() }
  }

  // No reader is left with two birds, and neither a way to tell them apart nor a warning.
  claim every second in 0..study.birds.size {
    every first in 0..second {
      has_pair(result, first, second) or any mark in study.marks {
        separates(mark, study.birds[first], study.birds[second])
          and can_be_read(mark, study.birds[first], @blocks)
          and can_be_read(mark, study.birds[second], @blocks)
      }
    }
  }

  study.pairs.filter(pair => {
    (a, b) = (study.birds[pair.first], study.birds[pair.second])
    @shows_key or not pair.marks.any(mark => @blocks.any(block => block.shows(mark, a, b)))
  })
}

// Whether a reader can find what a bird has for a mark, without the key.
spec fn can_be_read(mark: Trait, bird: Bird, blocks: [Block]) -> Bool {
  blocks.has(:silhouettes)
    or blocks.has(:comparison)
    or (blocks.has(:seasons) and mark.id == "season")
    or (blocks.has(:flight) and mark.id == "wingspan" and bird.plumages[0].recorded.has("length"))
}

// Whether a block gives both birds' values of a mark that separates them.
fn Block.shows(self, mark: Trait, a: Bird, b: Bird) -> Bool {
  match self {
    :silhouettes | :comparison => true
    :seasons => mark.id == Standard.season.name

    // A bird of unknown length isn't drawn, and then its wingspan isn't given either.
    :flight => mark.id == Standard.wingspan.name
      and a.drawn().range(:length) is not none
      and b.drawn().range(:length) is not none
    :note => false
  }
}

// The letter by which the bird in this position is known on its plate.
pub fn letter(position: Int) -> Text { "{Char(u8(65 + position))}" }

pub fn letters(positions: [Size]) -> Text { positions.map(position => letter(position)).join(", ") }
