// A card for each sheet, with its figures, and buttons to unpeg, lift, wring and fold it.
import ./play
import ./report { SheetReport }

pub view SheetCards(sheets: [SheetReport]) {
  <ul class="sheets" aria-label="The sheets">
    for index, sheet in sheets key sheet.fabric { <SheetCard index={index} sheet={sheet}/> }
  </ul>
}

view SheetCard(index: Int, sheet: SheetReport) {
  // The card takes the focus from any control that folding removes.
  <li class="fabric-{sheet.fabric.name}" tabindex="-1">
    title = sheet.fabric.title
    <h2>{title}</h2>
    <p class="drops">
      if sheet.drops == 0 { "Dry" } else { {sheet.drops.with_noun("drop", "drops")} }
    </p>
    <p class="cover muted">{sheet.cover}</p>
    <div class="pegs">
      if not sheet.is_folded {
        "Pegs"
        for peg, holds in sheet.pegs key peg {
          <input
            type="checkbox"
            aria-label="Peg {peg + 1} of the {title}"
            checked={holds}
            on.change={play.send(:toggle_peg(index, peg))}
          />
        }
      }
    </div>
    <div class="actions">
      if not sheet.is_folded {
        <button class="small" aria-label="Lift the {title}" on.click={play.send(:lift(index))}>
          "Lift"
        </button>
        <button
          class="small"
          aria-label="Wring the {title}"
          disabled={not sheet.is_up}
          on.click={play.send(:wring(index))}
        >
          "Wring"
        </button>
      }

      // One button does both jobs, so that it keeps the focus.
      job = if sheet.is_folded { "Hang out" } else { "Fold" }
      <button
        class="small"
        aria-label="{job} the {title}"
        on.click={play.send(if sheet.is_folded { :hang_out(index) } else { :fold(index) })}
      >
        {job}
      </button>
    </div>
  </li>
}
