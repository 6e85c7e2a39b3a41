// Behind the Washing: a yard of wet sheets, with a child hiding among them.
import site
import ./controls { Controls }
import ./ending { Ending }
import ./ledger { Ledger }
import ./play
import ./sheet_cards { SheetCards }
import ./stage { Stage }

const config = site.Config { base: "./", wasm: ["site/src/engine"] }

view Page() {
  var shows_sheets = false

  <main class="light">
    <div class="yard">
      <Stage/>
      <header class="masthead">
        <hgroup>
          <h1>"Behind the Washing"</h1>
          <p>"Get the sheets dry. To find who's hiding, take away her cover."</p>
        </hgroup>
        if play.latest.is_dry() {
          <Ending counts={play.latest}/>
        } else {
          <Ledger counts={play.latest}/>
        }
      </header>
    </div>
    <Controls shows_sheets={edit @shows_sheets}/>
    if @shows_sheets { <SheetCards sheets={play.latest.sheets}/> }
  </main>
}
