// A card for each sheet, with its figures, and buttons to unpeg, lift and wring it.
import ./play
import ./report { SheetReport }

pub view SheetCards(sheets: [SheetReport]) {
  <ul class="sheets" aria-label="The sheets">
    for index, sheet in sheets key index { <SheetCard index={index} sheet={sheet}/> }
  </ul>
}

view SheetCard(index: Int, sheet: SheetReport) {
  <li class="fabric-{sheet.fabric.name}">
    title = sheet.fabric.title
    <h2>{title}</h2>
    <p class="drops">
      if sheet.drops == 0 { "Dry" } else { {sheet.drops.with_noun("drop", "drops")} }
    </p>
    <p class="cover muted">{sheet.cover}</p>
    <div class="pegs">
      "Pegs"
      for peg, holds in sheet.pegs key peg {
        <input
          type="checkbox"
          aria-label="Peg {peg + 1} of the {title}"
          checked={holds}
          on.change={play.send(:toggle_peg(index, peg))}
        />
      }
    </div>
    <div class="actions">
      <button class="small" aria-label="Lift the {title}" on.click={play.send(:lift(index))}>
        "Lift"
      </button>
      <button
        class="small"
        aria-label="Wring the {title}"
        disabled={not sheet.is_up}
        on.click={play.send(:wring(index))}
      >
        "Wring"
      </button>
    </div>
  </li>
}
