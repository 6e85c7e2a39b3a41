// Where every drop is.
import ./report { Report }

pub view Ledger(counts: Report) {
  <section class="ledger" aria-label="Water">
    <h2>"{counts.total.with_commas()} drops of water"</h2>
    <div class="shares" aria-hidden="true">
      <span class="in-cloth" style.flex-grow={counts.in_cloth}></span>
      <span class="fallen" style.flex-grow={counts.fallen}></span>
      <span class="evaporated" style.flex-grow={counts.evaporated}></span>
    </div>
    <dl>
      <div class="in-cloth"><dt>"in cloth"</dt><dd>{counts.in_cloth.with_commas()}</dd></div>
      <div class="fallen"><dt>"fallen"</dt><dd>{counts.fallen.with_commas()}</dd></div>
      <div class="evaporated"><dt>"evaporated"</dt><dd>{counts.evaporated.with_commas()}</dd></div>
    </dl>
  </section>
}
