// The plate itself, as it's shown while it's being built.
import ../layout/sheet { Sheet }
import ./pictures { Strips }

pub view Paper(laid_out: Sheet, has_birds: Bool) {
  width = laid_out.format.width

  <article class="paper paper-{laid_out.format.name} light" aria-label="Plate">
    <header><Strips strips={[laid_out.title]} width={width}/></header>
    if not has_birds {
      <p class="empty">"Choose two or more birds, and they'll be drawn here."</p>
    }
    for section in laid_out.sections {
      <div class="block block-{section.block.name}">
        <Strips strips={section.strips} width={width}/>
      </div>
    }
    <footer class="pair-key"><Strips strips={laid_out.pair_key} width={width}/></footer>
  </article>
}
