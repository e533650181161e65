// The list of every species that has been entered.
import fields
import icons { Icon }
import extra/data_table { DataTable, column }
import ../rules/guide { Guide }
import ../rules/bird { Bird, BirdId }
import ../rules/traits { Standard }
import ./pictures { Portrait }
import ./species_form
import ./store

// A row is about a whole species. The length column sorts by `length`, and shows `length_text`.
data Row {
  id: Int,
  name: Text,
  latin: Text,
  plumages: Text,
  build: Text,
  length: Int?,
  length_text: Text,
  season: Text,
  known: Int,
  plates: Int,
}

Row is fields.Fields

fn row_for(bird: Bird, book: Guide) -> Row {
  Row {
    id: bird.id.species,
    name: bird.name,
    latin: bird.latin,
    plumages: if bird.plumages.size > 1 {
      bird.plumages.map(it => it.name).join(" · ")
    } else {
      ""
    },
    build: bird.drawn().build.label,
    length: if bird.value(Standard.length.name) is :range(range) {
      Int(range.middle())
    } else {
      none
    },
    length_text: described(bird, :length),
    season: described(bird, :season),
    known: book.traits().count(trait => bird.value(trait.id).is_known()),
    plates: book.plates.count(plate => plate.bird_ids.any(id => id.species == bird.id.species)),
  }
}

fn described(bird: Bird, trait: Standard) -> Text {
  trait.as_trait().describe(bird.value(trait.name))
}

pub view SpeciesTable() {
  live columns = [
    column("name", "Name", also_shows: ["latin", "plumages"]),
    column("build", "Drawn as", filter: true),
    column("length", "Length", searchable: false),
    column("season", "Season", sortable: false),
    column("known", "Traits recorded", searchable: false),
    column("plates", "On plates", searchable: false),
  ]
  live rows = store.current.species.map(bird => row_for(bird.whole(), store.current))
  live table = data_table.table(@rows, row => "{row.id}", @columns, default_sort: "name")

  <section class="library stack">
    <h2>"Your species"</h2>
    <p class="muted">
      "The samples have rough figures, and seasons for the mid-Atlantic coast of the US. Check them before you publish a plate."
    </p>
    <DataTable table={@table} label="All species" empty="There are no species yet.">
      view buttons() {
        <button class="primary" on.click={species_form.open_new()}>
          <Icon name={icons.plus}/>"New species"
        </button>
      }
      view cell(row, field) {
        match field {
          "name" => <NameCell id={row.id} plumages={row.plumages}/>
          "length" => "{row.length_text}"
          "known" => "{row.known} of {store.current.traits().size}"
          else => "{@table.cell_text(row, field)}"
        }
      }
    </DataTable>
  </section>
}

view NameCell(id: Int, plumages: Str) {
  bird = store.current.species.first_where(it => it.id == id) else return

  <button
    class="plain row-link species-name"
    aria-label="Edit {bird.name}"
    on.click={species_form.open(BirdId { species: id })}
  >
    <Portrait plumage={bird.main()}/>
    <span>
      <strong>{bird.name}</strong><i class="muted">{bird.latin}</i>
      if not plumages.is_empty() { <small class="plumages">{plumages}</small> }
    </span>
  </button>
}
