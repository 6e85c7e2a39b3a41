// What's shown while every sheet is in the basket. The yard can still be played with.
import ./play
import ./report { Report }

pub view Ending(counts: Report, seconds: Int) {
  <section class="ledger ending" role="alert">
    <div>
      <h2>"The washing is in"</h2>
      <p>
        "Of {counts.total.with_commas()} drops, {counts.fallen.with_commas()} fell "
        "and {counts.evaporated.with_commas()} evaporated. {finds(counts.times_found)} "
        "It took {clock(seconds)}."
      </p>
    </div>
    <button class="primary small" on.click={play.hang_fresh_wash()}>"Another wash"</button>
  </section>
}

fn clock(seconds: Int) -> Text { "{seconds / 60}:{(seconds % 60).zero_pad(2)}" }

// The last fold leaves her no cover, so she's been found at least once.
table finds(times: Int) -> Text {
  1    => "You found her once."
  2    => "You found her twice."
  else => "You found her {times} times."
}

expect finds(1) == "You found her once." and finds(3) == "You found her 3 times."
expect [5, 95, 130, 3600].map(clock) == ["0:05", "1:35", "2:10", "60:00"]
