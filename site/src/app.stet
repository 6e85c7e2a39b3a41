// Behind the Washing: a yard of wet sheets, with a child hiding among them.
import site
import ./controls { Controls }
import ./ending { Ending }
import ./ledger { Ledger }
import ./play
import ./sheet_cards { SheetCards }
import ./stage { Stage }

const config = site.Config { base: "./", wasm: ["site/src/engine"] }

view Page() {
  var shows_sheets = false

  <main class="light">
    <div class="yard">
      <Stage/>
      <header class="masthead">
        <hgroup>
          <h1>"Behind the Washing"</h1>
          <p>
            if play.latest.day_seconds is not none {
              "That's the washing done."
            } else if play.latest.is_dry() {
              "All dry. Fold them into the basket."
            } else {
              "Dry and fold the sheets. To find who's hiding, take her cover."
            }
          </p>
        </hgroup>
        if play.latest.day_seconds is some(seconds) {
          <Ending counts={play.latest} seconds={seconds}/>
        } else {
          <Ledger counts={play.latest}/>
        }
      </header>
    </div>
    <Controls shows_sheets={edit @shows_sheets}/>
    if @shows_sheets { <SheetCards sheets={play.latest.sheets}/> }
  </main>
}
