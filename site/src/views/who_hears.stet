// The panel that says who hears the draft.
import avatar { Avatar }
import icons { Icon }
import ../directory/people { Person }
import ../rules/audience { Outcome }
import ../rules/quiet_hours { clock_text }
import ../rules/reasons { reason_for, routes_to, why_barred }
import ../state/clock
import ../state/workspace
import ../state/writing
import ./office { Office }
import ./outcomes

pub view WhoHears() {
  live present = outcomes.listed.filter(outcome => workspace.audience.count(outcome) > 0)
  live notified = workspace.audience.notified_now().size
  live later = workspace.audience.count(:later)

  <aside aria-label="Who hears" tabindex="0">
    <header role="status">
      <h2>
        <strong class.some={@notified > 0}>
          if @notified == 0 { "Nobody" } else { {outcomes.people(@notified)} }
        </strong>
        " will be notified"

        // This stays for a count of none, so that a click on a window doesn't move the building.
        if writing.choice != :dont_notify {
          " "
          <small>
            "{clock.when}, and "
            <strong class.is-later={@later > 0}>
              if @later == 0 { "nobody later" } else { "{@later} later" }
            </strong>
          </small>
        }
      </h2>
    </header>
    <Office/>
    <ul class="tally">
      for outcome in @present {
        if outcome == :notified { continue }
        <li class="is-{outcome.name}">
          <Icon name={outcomes.picture(outcome)}/>
          "{workspace.audience.count(outcome)} {outcomes.heading(outcome).lower_ascii()}"
        </li>
      }
    </ul>
    if @present.is_empty() {
      <p class="muted">"Mention someone, and you'll see here who hears it, who doesn't and why."</p>
    }
    for outcome in @present { <OutcomeList outcome={outcome}/> }
    <ShutOut/>
  </aside>
}

view OutcomeList(outcome: Outcome) {
  <section class="is-{outcome.name}">
    <h3>
      <Icon name={outcomes.picture(outcome)}/>
      "{outcomes.heading(outcome)} · {workspace.audience.count(outcome)}"
    </h3>
    <ul>
      if outcome == :later {
        for wait in workspace.waits { <PersonRow person={wait.person} due={wait.until}/> }
      } else {
        for person in workspace.audience.people(outcome) { <PersonRow person={person}/> }
      }
    </ul>
  </section>
}

// `due` is when they'd be notified, if that's later than the time of sending.
view PersonRow(person: Person, due: Moment? = none) {
  <li class="person">
    <Avatar name={person.full_name} aria-hidden="true"/>
    <div class="words">
      <div class="title">
        <strong>{person.label()}</strong>
        for route in routes_to(person, writing.mentions, workspace.setting) {
          <span class="route">{route}</span>
        }
      </div>
      <small class="reason">{reason_for(person, writing.mentions, workspace.setting)}</small>
      if due is some(moment) {
        there = clock_text(clock.minute_at(moment, person.city.zone))
        <small class="due">"At {there} there, {clock.label(moment)} by your clock"</small>
      }
    </div>
    if workspace.audience.outcome(person) is :no_access | :not_joined {
      <button
        class="small"
        aria-label="Add {person.label()} to the channel"
        on.click={workspace.add_to_channel(person)}
      >
        <Icon name={icons.user_plus}/>"Add"
      </button>
    }
  </li>
}

// Those who can't see the message, and aren't listed above because it doesn't mention them.
view ShutOut() {
  live others =
    workspace.audience.people(:unmentioned).filter(it => not workspace.roster.can_read(it))

  if not @others.is_empty() {
    <details>
      <summary>"{outcomes.people(@others.size)} you didn't mention can't see it"</summary>
      <p>"{@others.map(person => person.label()).join(", ")}. {why_barred(workspace.setting)}"</p>
    </details>
  }
}
