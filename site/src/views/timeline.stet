// How many people the draft would notify over the next day, as bars with a slider laid over them.
import ../rules/audience { Audience, Setting }
import ../rules/quiet_hours { clock_text }
import ../rules/timing { best_slot, slot_count }
import ../state/clock
import ../state/workspace
import ../state/writing

pub view Timeline() {
  live settings =
    clock.slots.map(at => Setting { roster: workspace.roster, clocks: clock.clocks_at(at) })
  live counts = @settings.map(setting => Audience(writing.mentions, setting).count(:notified))
  live best = best_slot(@counts)
  live notified = workspace.audience.count(:notified)
  live reachable = workspace.audience.reachable()
  live counted = if writing.choice == :dont_notify { "notified" } else { "outside quiet hours" }

  <section class="timeline" aria-label="When to send">
    <header>
      <p>
        <strong>"Sending {clock.when}"</strong>
        if @reachable > 0 { " finds {@notified} of {@reachable} outside quiet hours" }
      </p>
      if @counts[@best] > @notified and @best > 0 {
        <button class="link" on.click={clock.choose(@best)}>
          "Best: {@counts[@best]} at {clock.label(clock.slots[@best])}"
        </button>
      }
      if clock.has_later_slot {
        <button class="link" on.click={clock.choose(0)}>"Back to now"</button>
      }
    </header>
    <div class="chart">
      for slot, count in @counts key slot {
        <Bar slot={slot} percent={if @reachable == 0 { none } else { 100 * count / @reachable }}/>
      }
      <input
        type="range"
        aria-label="Time to send"
        aria-valuetext="{clock.when}, {@notified} {@counted}"
        min="0"
        max={slot_count - 1}
        value={clock.slot}
        on.input={clock.choose(value)}
      />
    </div>
    <small>"Drag to try another time. Hours are by your own clock."</small>
  </section>
}

const minutes_between_labels = 240

view Bar(slot: Size, percent: Int?) {
  live minute = clock.minute_at(clock.slots[slot])
  live has_label = 2 < slot < slot_count - 2 and @minute % minutes_between_labels < 30

  <div
    class="slot"
    class.chosen={slot == clock.slot}
    class.idle={percent is none}
    aria-hidden="true"
  >
    <div class="bar" style.height="{percent else 0}%"></div>
    if slot == 0 { <span>"Now"</span> } else if @has_label { <span>{clock_text(@minute)}</span> }
  </div>
}
