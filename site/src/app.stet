import ./samples/sample_birds
import ./ui/pictures { Portrait }

view Page() {
  <main class="row">
    for bird in sample_birds.all {
      <figure><Portrait bird={bird}/><figcaption>{bird.name}</figcaption></figure>
    }
  </main>
}
