// Adds, renames and deletes an entry's plumages, and says where each gets its values from.
part of entry

// Where a plumage gets a trait's value from.
pub type Source = same | own | unknown

// A deleted plumage's id isn't used again here, or the new one would take its place on plates.
pub fn Entry.add_plumage(edit self) {
  claim spares_others(old @bird, @bird, old @last_plumage_id + 1)

  if 1 + @bird.other_plumages.size >= max_plumages { return }
  @last_plumage_id += 1
  @bird.other_plumages.push(OtherPlumage { id: @last_plumage_id, name: "" })
}

pub fn Entry.remove_plumage(edit self, plumage_id: Int) {
  claim spares_others(old @bird, @bird, plumage_id)

  @bird.other_plumages.retain(other => other.id != plumage_id)
}

pub fn Entry.rename_plumage(edit self, plumage_id: Int, name: Str) {
  claim spares_others(old @bird, @bird, plumage_id)

  if edit @bird.other(plumage_id) is some(other) { other.name = name }
  if plumage_id == main_id { @bird.main_name = name }
}

pub fn Entry.source(self, trait_id: Str, plumage_id: Int) -> Source {
  other = @bird.other(plumage_id) else return :own
  differs = if trait_id == Standard.season.name {
    other.year is not none
  } else {
    other.own.has(trait_id)
  }

  if not differs {
    :same
  } else if @set_unknown.has((plumage_id, trait_id)) {
    :unknown
  } else {
    :own
  }
}

// An own value starts out empty.
pub fn Entry.set_source(edit self, trait_id: Str, source: Source, plumage_id: Int) {
  claim spares_others(old @bird, @bird, plumage_id)

  if source == @source(trait_id, plumage_id) { return }
  edit other = @bird.other(plumage_id) else return
  if trait_id == Standard.season.name {
    other.year = if source == :same { none } else { no_season }
  } else if source == :same {
    _ = other.own.swap_remove(trait_id)
  } else {
    other.own[trait_id] = :unknown
  }

  field: Field = (plumage_id, trait_id)
  _ = @typed.swap_remove(field)
  _ = @word_entries.swap_remove(field)
  if source == :unknown { @set_unknown.add(field) } else { _ = @set_unknown.swap_remove(field) }
}
