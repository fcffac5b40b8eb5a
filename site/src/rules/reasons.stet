// Puts into words how a message reaches someone, and why it does or doesn't notify them.
import ../directory/people { Person, muted_groups }
import ./audience { Setting, outcome_for }
import ./mention { Mention }
import ./quiet_hours { clock_text }
import ./zones { Mentions }

// One entry for each mention that reaches the person, such as "@engineering › apps › web".
pub fn routes_to(person: Person, mentions: Mentions, setting: Setting) -> List<Text> {
  reaching = mentions.spoken.filter(mention => mention.reaches(person, setting.roster))
  reaching.map(mention => route(mention, person))
}

fn route(mention: Mention, person: Person) -> Text {
  match mention {
    :person(_) => "by name"
    :group(group) => "@" + group.path_to(person).map(step => step.name).join(" › ")
    :channel => "@channel"
  }
}

pub fn reason_for(person: Person, mentions: Mentions, setting: Setting) -> Text {
  there = "It's {clock_text(setting.clocks.local_time(person))} in {person.city.title}"
  barred = if setting.roster.can_read(person) { "" } else { " {why_barred(setting)}" }
  match outcome_for(person, mentions, setting) {
    :notified => "{there}."
    :woken => "{there}, in their quiet hours."
    :quiet | :later => "{there}, and quiet until {clock_text(person.quiet_hours.until)}."
    :muted => why_muted(person, mentions, setting)
    :not_joined => "Could open this channel, but hasn't joined it."
    :no_access => why_barred(setting)
    :only_quoted => "Mentioned only in a quotation or code.{barred}"
    :unmentioned => "Not mentioned.{barred}"
    :author => "That's you, so you aren't notified."
  }
}

pub fn why_barred(setting: Setting) -> Text {
  if setting.roster.is_private { return "This channel is private, and they aren't in it." }
  "Guests see only the channels that they're added to."
}

fn why_muted(person: Person, mentions: Mentions, setting: Setting) -> Text {
  if setting.roster.muted_by.has(person) { return "Has muted this channel." }
  groups = muted_groups(person).filter(group => mentions.spoken.has(:group(group)))
  "Has muted {groups.map(group => "@{group.name}").join(" and ")}, but not their own name."
}
