// A plate as its author has set it up, and the study that follows from that.
import ./bird { Bird }
import ./comparison { Pair, choose_marks, has_pair, is_truthful, max_birds, pairs_of, tell_apart }
import ./species { Species }
import ./traits { Trait }

pub table Block | label: Str    | hint: Str {
  silhouettes   | "Silhouettes" | "To scale, with callouts"
  seasons       | "Season bars" | "When each is present"
  comparison    | "Comparison"  | "The marks, side by side"
  flight        | "In flight"   | "Wingspans, to scale"
  note          | "Note"        | "A few words of your own"
}

// Whether a trait is used as a mark on a plate.
pub table Usage | label: Str {
  auto          | "Auto"
  pinned        | "Always"
  left_out      | "Never"
}

// `pinned` traits are always shown, and those `left_out` never are.
pub data Plate {
  key id: Int,
  title: Text = "",
  bird_ids: List<Int> = [],
  blocks: List<Block> = [:silhouettes],
  pinned: List<Text> = [],
  left_out: List<Text> = [],
  note: Text = "",
  is_solid: Bool = false,
} where bird_ids.size <= max_birds

pub fn Plate.name(self) -> Text {
  if @title.is_blank() { "Untitled plate" } else { @title.trim() }
}

// Does nothing if the bird is already on the plate, or the plate is full.
pub fn Plate.add_bird(edit self, id: Int) {
  if @bird_ids.size < max_birds and not @bird_ids.has(id) { @bird_ids.push(id) }
}

pub fn Plate.remove_bird(edit self, id: Int) { @bird_ids.retain(other => other != id) }

// Puts a block just ahead of another, or else last, and moves it if it's already on the plate.
pub fn Plate.place_block(edit self, block: Block, ahead_of: Block?) {
  @remove_block(block)
  position = @blocks.find_where(other => other == ahead_of) else @blocks.size
  @blocks.insert(position, block)
}

pub fn Plate.remove_block(edit self, block: Block) { @blocks.retain(other => other != block) }

pub fn Plate.usage(self, trait_id: Str) -> Usage {
  if @left_out.has(trait_id) { :left_out } else if @pinned.has(trait_id) { :pinned } else { :auto }
}

pub fn Plate.set_usage(edit self, trait_id: Str, usage: Usage) {
  @pinned.retain(id => id != trait_id)
  @left_out.retain(id => id != trait_id)
  match usage {
    :auto => {}
    :pinned => @pinned.push(trait_id)
    :left_out => @left_out.push(trait_id)
  }
}

// The birds on a plate, the marks that are shown, and the verdict on each pair. It's never saved,
// so it can't fall behind the records that it comes from.
pub type Study {
  pub readonly birds: List<Bird>,
  pub readonly marks: List<Trait>,
  pub readonly pairs: List<Pair>,
}
  claim every second in 0..@birds.size {
    every first in 0..second { has_pair(@pairs, first, second) }
  }
  claim every pair in @pairs { is_truthful(pair, @birds, @marks) }

pub fn Plate.study(self, library: [Species], traits: [Trait]) -> Study {
  // A pair is unresolved only if every trait that separates it was left out by the author.
  claim every a in result.birds {
    every b in result.birds {
      if tell_apart(@usable(traits), a, b) { tell_apart(result.marks, a, b) }
    }
  }

  // The study is of just the birds that were chosen.
  claim every bird in result.birds { @bird_ids.has(bird.id) }
  claim every bird in library {
    if @bird_ids.has(bird.id) {
      any shown in result.birds { shown.id == bird.id }
    }
  }

  claim every mark in result.marks { traits.has(mark) and not @left_out.has(mark.id) }
  claim every trait in traits {
    if @pinned.has(trait.id) and not @left_out.has(trait.id) { result.marks.has(trait) }
  }

  birds = @bird_ids.filter_map(id => library.first_where(bird => bird.id == id)?.whole())
  marks = choose_marks(birds, @usable(traits), @pinned)
  Study { pairs: pairs_of(birds, marks), birds, marks }
}

fn Plate.usable(self, traits: [Trait]) -> List<Trait> {
  claim every trait in traits { result.has(trait) or @left_out.has(trait.id) }

  traits.filter(trait => not @left_out.has(trait.id))
}

// The letter by which the bird in this position is known on its plate.
pub fn letter(position: Int) -> Text { "{Char(u8(65 + position))}" }

pub fn letters(positions: [Size]) -> Text { positions.map(position => letter(position)).join(", ") }
