import avatar { Avatar }
import icons { Icon }
import ../directory/groups { subgroups }
import ../rules/audience { Audience, Outcome }
import ../rules/mention { Mention }
import ../rules/picking { Prospect }
import ../state/workspace
import ../state/writing
import ./outcomes

live anyway = Audience(writing.mentions_besides_query, workspace.setting)

// One row of the list that an at sign opens.
pub view OfferRow(mention: Mention, prospect: Prospect) {
  <div class="offer">
    match mention {
      :person(person) => <Avatar name={person.full_name} aria-hidden="true"/>
      :group(_) => <span class="emblem"><Icon name={icons.users}/></span>
      :channel => <span class="emblem"><Icon name={icons.megaphone}/></span>
    }
    <div class="words">
      <strong>{mention.label()}</strong>
      <small>
        {description(mention)} if workspace.recent.has(mention) { " · recent" }
      </small>
    </div>
    (tone, effect) = effect_of(mention, prospect)
    <span class="effect is-{tone.name}">{effect}</span>
  </div>
}

fn description(mention: Mention) -> Text {
  match mention {
    :person(person) => "{person.role} · {person.city.title}"
    :group(group) if subgroups(group).is_empty() => "{group.title} · {group.members().size} people"
    :group(group) => {
      inner = subgroups(group).map(it => "@{it.name}").join(", ")
      "{group.members().size} people, with {inner}"
    }
    :channel => "Everyone in this channel"
  }
}

// What picking the offer would do, and the outcome whose color that has.
fn effect_of(mention: Mention, prospect: Prospect) -> (Outcome, Text) {
  after = Audience(prospect.mentions, workspace.setting)
  now = after.notified_now().size - @anyway.notified_now().size
  woken = after.count(:woken) - @anyway.count(:woken)
  later = after.count(:later) - @anyway.count(:later)
  tone: Outcome = if woken > 0 { :woken } else if now > 0 { :notified } else { :later }
  waking = if woken > 0 { " ({woken} woken)" } else { "" }

  // Waking someone takes them from those who'd have been notified later.
  if later != 0 {
    return (tone, "{signed(now)} {outcomes.time_of_sending()}{waking}, {signed(later)} later")
  }

  // A chip can change what a mark beside it does, and so take other mentions into a quotation.
  if now != 0 or woken > 0 { return (tone, "{signed(now)} notified{waking}") }
  if prospect.is_quoted { return (:only_quoted, outcomes.heading(:only_quoted)) }
  :person(person) = mention else return (:unmentioned, "+0 notified")
  outcome = after.outcome(person)
  if outcome is :notified | :woken | :later {
    (:unmentioned, "Already {outcomes.heading(outcome).lower_ascii()}")
  } else {
    (outcome, outcomes.heading(outcome))
  }
}

fn signed(change: Int) -> Text { "{if change < 0 { "−" } else { "+" }}{change.abs()}" }
