// Chooses the birds that are on the open plate.
import icons { Icon }
import text_search
import widgets/combobox { Combobox }
import widgets/toasts
import ../rules/bird { Bird, BirdId }
import ../rules/bird_letters { letter }
import ../rules/comparison { max_birds }
import ../rules/looks { Build }
import ../rules/plate { can_share_plate }
import ../rules/species { Species }
import ../rules/words/spelling { tidy }
import ./pictures { Portrait }
import ./species_form
import ./store

// It's lighter than a Bird, since there's one for every species in the guide.
data Offer { id: BirdId, name: Text, latin: Text, build: Build }

fn offers(bird: Species) -> List<Offer> {
  whole = Offer {
    id: BirdId { species: bird.id },
    name: bird.name,
    latin: bird.latin,
    build: bird.build,
  }

  plumages = bird.plumage_birds().map(it => Offer { ..whole, id: it.id, name: it.name })
  [whole] + plumages
}

// Enter picks the first, so that's any bird whose whole name was typed. Those of the same build as
// one that's chosen come next, since they're the likely lookalikes.
fn suggestions(library: [Offer], chosen: [Bird], typed: Str) -> List<Offer> {
  others = library.filter(bird => chosen.all(it => can_share_plate(it.id, bird.id)))
  matching = others.filter(bird => text_search.contains("{bird.name} {bird.latin}", typed.trim()))
  matching.sorted_by(bird => {
    is_alike = chosen.any(it => it.drawn().build == bird.build)
    (tidy(bird.name) != tidy(typed), not is_alike, bird.name[..])
  })
}

pub view BirdPicker(birds: [Bird]) {
  var typed = ""
  live library = store.current.species.flat_map(offers)
  live options = suggestions(@library, birds, @typed)

  fn add(id: BirdId) {
    plate_id = store.open_plate?.id else return
    store.change(book => book.put_on_plate(id, plate_id))
    @typed = ""
  }

  <section class="stack">
    <header class="row">
      <h2>"Birds"</h2>
      <button
        class="ghost small end"
        disabled={birds.size >= max_birds}
        on.click={species_form.open_new(plate_id: store.open_plate?.id)}
      >
        <Icon name={icons.plus}/>"New species"
      </button>
    </header>
    <ol class="chosen-birds" tabindex="-1">
      for position, bird in birds { <ChosenBird bird={bird} position={position}/> }
    </ol>
    if birds.size < max_birds {
      <Combobox
        aria-label="Add a bird"
        placeholder="Add a bird…"
        mode={:auto_highlight}
        no_options="No other species matches."
        text={@typed}
        options={@options}
        on.input={@typed = value}
        on.pick={add(value.id)}
      >
        view row(bird) { {bird.name} }
      </Combobox>
    } else {
      <p class="muted">"A plate holds {max_birds} birds. Take one off to add another."</p>
    }
  </section>
}

view ChosenBird(bird: Bird, position: Int) {
  fn remove(id: BirdId) { store.change_plate(it => it.remove_bird(id)) }

  fn show_plumages(species_id: Int, count: Size) {
    open = copy (store.open_plate else return)
    if not open.has_room_to_show(count) {
      toasts.show(
        "{bird.name} has {count} plumages, and a plate holds {max_birds} birds. Take others off to make room.",
        kind: :warning,
      )
      return
    }

    store.change(book => book.show_plumages(species_id, open.id))
  }

  <li>
    <Portrait plumage={bird.drawn()}/>
    <div>
      <span class="name">"{letter(position)}. {bird.name}"</span>
      if bird.plumages.size > 1 {
        <button
          class="link"
          aria-label="Show plumages of {bird.name}"
          on.click={show_plumages(bird.id.species, bird.plumages.size)}
        >
          "Show plumages"
        </button>
      }
    </div>
    <button
      class="ghost icon small"
      aria-label="Edit {bird.name}"
      data-tip="Edit its record"
      on.click={species_form.open(bird.id)}
    >
      <Icon name={icons.pencil}/>
    </button>
    <button
      class="ghost icon small"
      aria-label="Take off {bird.name}"
      data-tip="Take it off this plate"
      on.click={remove(bird.id)}
    >
      <Icon name={icons.x}/>
    </button>
  </li>
}
