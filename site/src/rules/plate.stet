// A plate as its author has set it up, which is all that's saved of it.
import json { Json }
import ./bird { BirdId }
import ./comparison { max_birds }
import ./species { Species }

pub table Block | label: Str    | hint: Str {
  silhouettes   | "Silhouettes" | "To scale, with callouts"
  seasons       | "Season bars" | "When each is present"
  comparison    | "Comparison"  | "The marks, side by side"
  flight        | "In flight"   | "Wingspans, to scale"
  note          | "Note"        | "A few words of your own"
}

// Whether a trait is used as a mark on a plate.
pub table Usage | label: Str {
  auto          | "Auto"
  pinned        | "Always"
  left_out      | "Never"
}

// `pinned` traits are always shown, and those `left_out` never are.
pub data Plate {
  key id: Int,
  title: Text = "",
  bird_ids: List<BirdId> = [],
  blocks: List<Block> = [:silhouettes],
  pinned: List<Text> = [],
  left_out: List<Text> = [],
  note: Text = "",
  is_solid: Bool = false,
  shows_key: Bool = true,
} where bird_ids.size <= max_birds

pub Plate is Json {
  version = 2
  fn upgrade(take old: PlateV1) -> Plate {
    Plate {
      id: old.id,
      title: old.title,
      bird_ids: old.bird_ids.map(species => BirdId { species }),
      blocks: old.blocks,
      pinned: old.pinned,
      left_out: old.left_out,
      note: old.note,
      is_solid: old.is_solid,
    }
  }
}

// A plate as it was saved before there were plumages.
data PlateV1 {
  key id: Int,
  title: Text = "",
  bird_ids: List<Int> = [],
  blocks: List<Block> = [:silhouettes],
  pinned: List<Text> = [],
  left_out: List<Text> = [],
  note: Text = "",
  is_solid: Bool = false,
} where bird_ids.size <= max_birds

pub PlateV1 is Json

pub fn Plate.name(self) -> Text {
  if @title.is_blank() { "Untitled plate" } else { @title.trim() }
}

// No plumage is on a plate twice, whether by itself or in its whole species.
pub fn can_share_plate(a: BirdId, b: BirdId) -> Bool {
  a.species != b.species or ((a.plumage, b.plumage) is (some(x), some(y)) and x != y)
}

// Two birds of one species are always two different plumages, so neither is the whole of it.
pub spec fn repeats_nothing(ids: [BirdId]) -> Bool {
  every later in 0..ids.size {
    every earlier in 0..later {
      if ids[earlier].species == ids[later].species {
        ids[earlier].plumage is not none
          and ids[later].plumage is not none
          and ids[earlier].plumage != ids[later].plumage
      }
    }
  }
}

// Does nothing if the bird can't share the plate with one that's there, or the plate is full.
pub fn Plate.add_bird(edit self, id: BirdId) {
  claim if repeats_nothing(old @bird_ids) { repeats_nothing(@bird_ids) }

  if @bird_ids.size < max_birds and @bird_ids.all(other => can_share_plate(other, id)) {
    @bird_ids.push(id)
  }
}

pub fn Plate.remove_bird(edit self, id: BirdId) { @bird_ids.retain(other => other != id) }

// Whether the plate would still hold its birds if one of them made way for `count`.
pub fn Plate.has_room_to_show(self, count: Size) -> Bool { @bird_ids.size - 1 + count <= max_birds }

// Puts all of a species' plumages in its place, unless they wouldn't fit.
pub fn Plate.show_plumages(edit self, bird: Species) {
  position = @bird_ids.find(BirdId { species: bird.id }) else return
  ids = bird.plumage_birds().map(it => it.id)
  if ids.is_empty() or not @has_room_to_show(ids.size) { return }
  @bird_ids = @bird_ids[..position] + ids + @bird_ids[position + 1..]
}

// Takes off any plumage that the species no longer has. If it's down to one, that's the species.
pub fn Plate.keep_up_with(edit self, bird: Species) {
  @bird_ids.retain(
    id => id.species != bird.id
      or id.plumage is none
      or bird.plumages().any(it => it.id == id.plumage)
  )
  if not bird.other_plumages.is_empty() { return }
  for edit id in @bird_ids {
    if id.species == bird.id { id.plumage = none }
  }
}

// Puts a block just ahead of another, or else last, and moves it if it's already on the plate.
pub fn Plate.place_block(edit self, block: Block, ahead_of: Block?) {
  @remove_block(block)
  position = @blocks.find_where(other => other == ahead_of) else @blocks.size
  @blocks.insert(position, block)
}

pub fn Plate.remove_block(edit self, block: Block) { @blocks.retain(other => other != block) }

pub fn Plate.usage(self, trait_id: Str) -> Usage {
  if @left_out.has(trait_id) { :left_out } else if @pinned.has(trait_id) { :pinned } else { :auto }
}

pub fn Plate.set_usage(edit self, trait_id: Str, usage: Usage) {
  @pinned.retain(id => id != trait_id)
  @left_out.retain(id => id != trait_id)
  match usage {
    :auto => {}
    :pinned => @pinned.push(trait_id)
    :left_out => @left_out.push(trait_id)
  }
}
