import ./layout/sheet
import ./rules/plate { Plate }
import ./rules/traits
import ./samples/sample_birds
import ./ui/pictures { Strips }

const shown = Plate { id: 1, title: "Shorebirds of the Mudflats", bird_ids: [1, 2, 3, 4, 5] }

view Page() {
  live laid_out = sheet.lay_out(shown, shown.study(sample_birds.all, traits.standard), :print)

  <main class="flow narrow">
    <Strips strips={@laid_out.strips()} width={@laid_out.format.width}/>
  </main>
}
