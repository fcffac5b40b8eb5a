import ../rules/message { Cell }
import ../rules/runs { runs_of }

// In the composer this lies behind the field, so its styles mustn't change the width of any text.
pub view MessageText(cells: [Cell]) {
  for i, run in runs_of(cells) key i {
    <span
      class="zone-{run.zone.name}"
      class.mention={run.chip is not none}
      class.crowd={run.chip is some(:group(_) | :channel)}
    >
      {run.text}
    </span>
  }
}
