// Advice about the draft, each piece with a button that follows it.
import icons { Icon }
import ../rules/audience { Audience }
import ../rules/draft { Draft }
import ../rules/field_text { text_of }
import ../rules/suggestion { Suggestion, is_crowd, suggestion_for }
import ../rules/typed_names { TypedName }
import ../state/spotlight
import ../state/workspace
import ../state/writing
import ./outcomes

// `choosing_at` is where the name begins that the list of offers is open for.
pub view Hints(choosing_at: Size?) {
  live smaller = suggestion_for(writing.message, workspace.setting)
  live names =
    writing.names.filter(name => name.mention() is none and writing.zones[name.start] == :plain)
  live loose = @names.filter(name => choosing_at != name.start)

  <div class="hints" aria-live="polite">
    if @loose.size > 2 { <p class="muted">"{@loose.size} names are only text."</p> }
    if not @loose.is_empty() {
      <div class="warnings">
        for i, name in @loose key i { <LooseName name={name}/> }
      </div>
    }
    if @smaller is some(suggestion) { <SmallerGroup suggestion={suggestion}/> }
  </div>
}

view LooseName(name: TypedName) {
  <div class="hint loose">
    <Icon name={icons.circle_question_mark}/>
    <p>
      <strong>
        "{text_of(writing.cells[name.start..name.end])} is only text, so it notifies no one."
      </strong>
      " "
      match name.matches.size {
        0 => "Nobody in the directory has that name."
        1 => "Did you mean to mention them?"
        else => "Which one do you mean?"
      }
    </p>
    <div class="buttons">
      for mention in name.matches key mention.label() {
        <button
          class="small"
          on.click={writing.revise(writing.draft.with_chip(mention, name.span()))}
        >
          "@{mention.label()}"
        </button>
      }
    </div>
  </div>
}

view SmallerGroup(suggestion: Suggestion) {
  live handle = "@{suggestion.group.name}"

  <div class="hint smaller">
    <Icon name={icons.shrink}/>
    <p>
      <strong>"{@handle} covers everyone you named."</strong>
      " {comparison(suggestion, workspace.audience)}"
    </p>
    <div class="buttons">
      <button
        class="small"
        on.pointerenter={spotlight.point_at(:group(suggestion.group))}
        on.pointerleave={spotlight.point_at(none)}
        on.click={
          spotlight.point_at(none)
          writing.revise(Draft(suggestion.cells))
        }
      >
        "Use {@handle}"
      </button>
    </div>
  </div>
}

fn comparison(suggestion: Suggestion, current: Audience) -> Text {
  replaced = if suggestion.replaced.any(is_crowd) {
    suggestion.replaced.map(mention => "@{mention.label()}").join(" and ")
  } else {
    "their names"
  }

  after = suggestion.audience
  (now, was_now) = (after.notified_now().size, current.notified_now().size)
  (later, was_later) = (after.count(:later), current.count(:later))
  counts = if later == 0 and was_later == 0 {
    "{outcomes.people(now)}, {if now == was_now { "as now" } else { "not {was_now}" }}"
  } else {
    is_same = (now, later) == (was_now, was_later)
    contrast = if is_same { "the same as before" } else { "not {was_now} and {was_later}" }
    "{outcomes.people(now)} {outcomes.time_of_sending()} and {later} later, {contrast}"
  }

  added = after.notified_now()
      .filter(it => current.outcome(it) is not :notified | :woken)
      .map(it => Text(it.label()))
    + after.people(:later)
      .filter(it => current.outcome(it) is not :later | :woken)
      .map(it => "{it.label()} (later)")
  warning = if added.is_empty() { "" } else { " That adds {added.join(", ")}." }
  "In place of {replaced}, it would notify {counts}.{warning}"
}
