import site
import ./stage { Stage }

const config = site.Config { base: "./", wasm: ["site/src/studio"] }

view Page() {
  <main class="light">
    <section class="stage">
      <Stage/>
    </section>
  </main>
}
