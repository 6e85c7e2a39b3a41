// Behind the Washing: a yard of wet sheets, with a child hiding among them.
import site
import ./stage { Stage }

const config = site.Config { base: "./", wasm: ["site/src/engine"] }

view Page() {
  <main class="light">
    <div class="yard">
      <Stage/>
    </div>
  </main>
}
