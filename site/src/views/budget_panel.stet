// The tolerances, and each part's share of the ± figure.
import ../budget { Share }
import ../editor
import ../tolerances { max_tolerance }
import ../units { optical_mm }
import ./length_field { LengthField }

pub view BudgetPanel() {
  tolerances = editor.plan.tolerances

  <section class="panel" aria-label="Error budget">
    <header><h2>"Tolerances and error budget"</h2></header>
    <div class="two-fields">
      <LengthField
        label="Placing"
        length={tolerances.placing}
        least={0}
        most={max_tolerance}
        on.enter={editor.change(it => it.tolerances.placing = value)}
      />
      <LengthField
        label="Glass"
        length={tolerances.glass}
        least={0}
        most={max_tolerance}
        on.enter={editor.change(it => it.tolerances.glass = value)}
      />
    </div>
    if editor.budget is some(budget) { <Shares shares={budget.shares}/> }
  </section>
}

view Shares(shares: List<Share>) {
  largest = shares.first()?.picometres else return

  <p class="muted">"The most that each part could put B − A out by:"</p>
  <ol class="shares">
    for share in shares key share.part {
      <li style.background-size="{100 * share.picometres / largest}% 100%">
        <b>{share.part}</b><span>{optical_mm(share.picometres)}</span>
      </li>
    }
  </ol>
}
