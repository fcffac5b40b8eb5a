import avatar { Avatar }
import icons { Icon }
import ../directory/groups { subgroups }
import ../rules/mention { Mention }

// One row of the list that an at sign opens.
pub view OfferRow(mention: Mention) {
  <div class="offer">
    match mention {
      :person(person) => <Avatar name={person.full_name} aria-hidden="true"/>
      :group(_) => <span class="emblem"><Icon name={icons.users}/></span>
      :channel => <span class="emblem"><Icon name={icons.megaphone}/></span>
    }
    <div class="words">
      <strong>{mention.label()}</strong>
      <small>{description(mention)}</small>
    </div>
  </div>
}

fn description(mention: Mention) -> Text {
  match mention {
    :person(person) => "{person.role} · {person.city.title}"
    :group(group) if subgroups(group).is_empty() => "{group.title} · {group.members().size} people"
    :group(group) => {
      inner = subgroups(group).map(it => "@{it.name}").join(", ")
      "{group.members().size} people, with {inner}"
    }
    :channel => "Everyone in this channel"
  }
}
