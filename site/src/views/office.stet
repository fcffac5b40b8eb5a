// The company as a building at night. Each person has one window, which lights up if they're
// notified. Tab skips these buttons, since typing an at sign does the same job.
import icons { Icon }
import unicode
import ../directory/groups { Group }
import ../directory/people { Person }
import ../rules/reasons { reason_for }
import ../state/spotlight
import ../state/workspace
import ../state/writing
import ./outcomes

const teams = Group.all.filter(group => Person.all.any(person => person.team == group))

pub view Office() {
  <figure>
    <div class="building dark">
      for team in teams { <Team team={team}/> }
    </div>
    <figcaption>
      "Each window is a person. Lit ones are notified, and square ones with a siren woken. A lit sill is for later, and shuttered ones can't see this channel. Click one to mention them."
    </figcaption>
  </figure>
}

view Team(team: Group) {
  <div class="team">
    <button
      class="sign"
      tabindex="-1"
      aria-label="Mention {team.name}"
      on.click={writing.add_mention(:group(team))}
      on.pointerenter={spotlight.point_at(:group(team))}
      on.pointerleave={spotlight.point_at(none)}
    >
      "@{team.name}"
    </button>
    <div class="panes">
      for person in Person.all.filter(it => it.team == team) { <Pane person={person}/> }
    </div>
  </div>
}

view Pane(person: Person) {
  live outcome = workspace.audience.outcome(person)

  <button
    class="pane is-{@outcome.name}"
    class.shuttered={not workspace.roster.can_read(person)}
    class.ringed={spotlight.mention is some(mention) and mention.reaches(person, workspace.roster)}
    tabindex="-1"
    aria-label="Mention {person.label()}"
    data-tip="{person.label()}: {reason_for(person, writing.mentions, workspace.setting)}"
    on.click={writing.add_mention(:person(person))}
  >
    if @outcome == :author { "You" } else { {initials(person)} }
    if @outcome is not :notified | :only_quoted | :unmentioned | :author {
      <span class="mark"><Icon name={outcomes.picture(@outcome)}/></span>
    }
  </button>
}

fn initials(person: Person) -> Text {
  person.full_name.split(' ').list().map(word => unicode.first_graphemes(word, 1)).join("")
}
