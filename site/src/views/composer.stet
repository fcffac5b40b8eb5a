// The field, with its advice above it and Send below.
import icons { Icon }
import ../rules/audience { Audience, Choice }
import ../rules/message { is_blank }
import ../state/clock
import ../state/workspace
import ../state/writing
import ./field { Field }
import ./hints { Hints }
import ./outcomes

pub view Composer() {
  var choosing_at: Size? = none

  <Hints choosing_at={@choosing_at}/>
  <div class="composer">
    <div class="scroller"><Field choosing_at={edit @choosing_at}/></div>
    <div class="choice">
      <span id="choice-label">"People in quiet hours"</span>
      <div class="segmented" role="group" aria-labelledby="choice-label">
        for choice in Choice.all {
          <button
            class="small"
            aria-pressed={choice == writing.choice}
            on.click={writing.choose(choice)}
          >
            {choice.title}
          </button>
        }
      </div>
    </div>
    <footer>
      <small>"Mentions in “quotes”, `code` or a > line notify no one."</small>
      <button class="ghost" disabled={writing.cells.is_empty()} on.click={workspace.clear_draft()}>
        "Clear"
      </button>
      <button
        class="primary"
        disabled={is_blank(writing.cells)}
        data-tip="Send"
        data-tip-keys="Ctrl+Enter"
        on.click={workspace.send()}
      >
        <Icon name={icons.send_horizontal}/>
        {send_label(workspace.audience)}
      </button>
    </footer>
  </div>
}

fn send_label(audience: Audience) -> Text {
  (now, later) = (audience.notified_now().size, audience.count(:later))
  send = if clock.has_later_slot { "Send {clock.when}" } else { "Send" }
  if later > 0 {
    return "{send} and notify {now} {outcomes.time_of_sending()}, {later} later"
  }

  // Don't notify keeps the labels that the page had before there was a choice, and the one for a
  // later time gives just that time. The headline still has the count.
  if now == 0 or (clock.has_later_slot and writing.choice == :dont_notify) {
    send
  } else {
    "{send} and notify {now}"
  }
}
