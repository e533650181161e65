// The tray of blocks, and dragging them onto, off and along the plate.
import icons { Icon }
import extra/sortable
import ../rules/plate { Block }
import ./store

const tray_list = 0
pub const plate_list = 1

live placed = store.open_plate?.blocks else []
live spare = Block.all.filter(block => not @placed.has(block))

pub live board =
  sortable.board([@spare, @placed], block => block, block => "{block.label}", on.move: drop(value))

fn drop(move: sortable.Move<Block>) {
  if move.to.list == tray_list { return remove(move.id) }
  store.change_plate(it => it.place_block(move.id, move.before))
}

fn add(block: Block) { store.change_plate(it => it.place_block(block, none)) }

pub fn remove(block: Block) { store.change_plate(it => it.remove_block(block)) }

pub view Tray() {
  <section class="stack">
    <h2>"Blocks"</h2>
    <p class="muted">
      if @spare.is_empty() {
        "They're all on the plate. Drag one here to take it off."
      } else {
        "Drag one onto the plate, or press its plus."
      }
    </p>
    <sortable.Column board={@board} index={tray_list} label="Spare blocks" class="tray">
      view row(block) {
        <div><strong>{block.label}</strong><small class="muted">{block.hint}</small></div>
        <button class="ghost icon small" aria-label="Add {block.label}" on.click={add(block)}>
          <Icon name={icons.plus}/>
        </button>
      }
    </sortable.Column>
  </section>
}
