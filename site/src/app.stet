// Behind the Washing: a yard of wet sheets, with a child hiding among them.
import site
import ./controls { Controls }
import ./ledger { Ledger }
import ./play
import ./stage { Stage }

const config = site.Config { base: "./", wasm: ["site/src/engine"] }

view Page() {
  <main class="light">
    <div class="yard">
      <Stage/>
      <header class="masthead">
        <hgroup>
          <h1>"Behind the Washing"</h1>
          <p>"Seven wet sheets, and somebody hiding."</p>
        </hgroup>
        <Ledger counts={play.latest}/>
      </header>
    </div>
    <Controls/>
  </main>
}
