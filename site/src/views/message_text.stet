import ../rules/message { Cell }
import ../rules/runs { runs_of }
import ../rules/typed_names { TypedName }

// In the composer this lies behind the field, so its styles mustn't change the width of any text.
// Only a draft has `names`, since text in a message that was sent notified no one.
pub view MessageText(cells: [Cell], names: [TypedName] = []) {
  for i, run in runs_of(cells, names) key i {
    <span
      class="zone-{run.zone.name}"
      class.mention={run.mention is not none}
      class.typed={run.is_typed}
      class.crowd={run.mention is some(:group(_) | :channel)}
    >
      {run.text}
    </span>
  }
}
