// What's shown once the last drop has left the cloth. The yard can still be played with.
import ./play
import ./report { Report }

pub view Ending(counts: Report) {
  <section class="ledger ending" role="alert">
    <div>
      <h2>"The washing is dry"</h2>
      <p>
        "Of {counts.total.with_commas()} drops, {counts.fallen.with_commas()} fell "
        "and {counts.evaporated.with_commas()} evaporated. {finds(counts.times_found)}"
      </p>
    </div>
    <button class="primary small" on.click={play.hang_fresh_wash()}>"Hang out another"</button>
  </section>
}

table finds(times: Int) -> Text {
  0    => "You never did corner her."
  1    => "You found her once."
  2    => "You found her twice."
  else => "You found her {times} times."
}

expect finds(1) == "You found her once." and finds(3) == "You found her 3 times."
