// The plate itself, as it's shown while it's being built.
import icons { Icon }
import extra/sortable
import ../layout/sheet { Section, Sheet }
import ./blocks
import ./pictures { Strips }

pub view Paper(laid_out: Sheet, has_birds: Bool) {
  live width = laid_out.format.width

  <article class="paper paper-{laid_out.format.name} light" aria-label="Plate">
    <header><Strips strips={[laid_out.title]} width={@width}/></header>
    if not has_birds {
      <p class="empty">"Choose two or more birds, and they'll be drawn here."</p>
    }
    <sortable.Column
      board={blocks.board}
      index={blocks.plate_list}
      label="Blocks on the plate"
      class="placed-blocks"
    >
      view row(block) {
        if laid_out.sections.first_where(it => it.block == block) is some(section) {
          <PlacedBlock section={section} width={@width}/>
        }
      }
    </sortable.Column>
    <footer class="pair-key"><Strips strips={laid_out.pair_key} width={@width}/></footer>
  </article>
}

view PlacedBlock(section: Section, width: F64) {
  <div class="block block-{section.block.name}">
    <Strips strips={section.strips} width={width}/>
    if section.block == :note and section.strips.is_empty() {
      <p class="empty">"What you write in the Note field goes here."</p>
    }
  </div>
  <button
    class="ghost icon small remove-block"
    aria-label="Remove {section.block.label}"
    on.click={blocks.remove(section.block)}
  >
    <Icon name={icons.x}/>
  </button>
}
