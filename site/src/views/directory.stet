// The whole directory, as a tree of groups.
import icons { Icon }
import extra/tree_view
import extra/viewers/trees { Item }
import widgets/dialog
import ../directory/groups { Group, subgroups }
import ../directory/people { Person }
import ../rules/mention { Mention }
import ../rules/quiet_hours { clock_text, never_quiet }
import ./outcomes

const items = Group.all
  .filter(group => not Group.all.any(outer => subgroups(outer).has(group)))
  .map(group => group_item(group, ""))

pub view Directory(on.pick: Mention, on.close) {
  <dialog.Sheet class="directory" side={:left} aria-label="Directory" on.close={on.close()}>
    <header>
      <h2>"Directory"</h2>
      <button class="ghost icon" aria-label="Close" on.click={on.close()}>
        <Icon name={icons.x}/>
      </button>
    </header>
    <p class="muted">
      "Larkspur has {Person.all.size} people in {Group.all.size} groups, all made up."
    </p>
    <tree_view.Tree class="groups" items={items} label="Groups">
      view buttons(row) {
        if mention_at(row.id) is some(mention) {
          <button class="small" on.click={on.pick(mention)}>"Mention"</button>
        }
      }
    </tree_view.Tree>
  </dialog.Sheet>
}

// An item's id is its whole path, since a person or a group can be in several places.
fn group_item(group: Group, parent_id: Str) -> Item {
  id = "{parent_id}/{group.name}"
  own_people = Person.all.filter(person => group.has_directly(person))
  Item {
    id,
    label: "@{group.name}",
    detail: outcomes.people(group.members().size),
    children: subgroups(group).map(inner => group_item(inner, id))
      + own_people.map(person => person_item(person, id)),
    starts_open: not subgroups(group).is_empty(),
  }
}

fn person_item(person: Person, parent_id: Str) -> Item {
  hours = person.quiet_hours
  quiet = if hours == never_quiet {
    "never quiet"
  } else {
    "quiet {clock_text(hours.from)}–{clock_text(hours.until)}"
  }

  Item {
    id: "{parent_id}/{person.name}",
    label: person.label(),
    detail: "{person.city.title}, {quiet}",
  }
}

fn mention_at(id: Str) -> Mention? {
  name = try id.cut_last('/').1
  if Person.from_name(name) is some(person) {
    :person(person)
  } else {
    :group(try Group.from_name(name))
  }
}
