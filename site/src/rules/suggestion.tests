import ../directory/channels { Channel }
import ../directory/people { City }
import ./audience { Choice }
import ./clocks { Clocks }
import ./field_text { text_of }
import ./helpers { all_awake, at_night, written }
import ./quiet_hours { Minute }
import ./zones { Mentions }

fn suggested(text: Str) -> List<Cell>? { suggestion_for(written(text), all_awake(:launch))?.cells }

test "the smallest group that has everyone named takes the place of a wider one" {
  expect suggested("[engineering]: [tess] [lucas]") == written("[ios]: [tess] [lucas]")
  expect suggested("[engineering]: [tess] [arjun]") == written("[mobile]: [tess] [arjun]")
  expect suggested("[channel]: [priya] [alex_ux]") == written("[checkout]: [priya] [alex_ux]")
}

test "a namesake leads to their own group" {
  expect suggested("[channel] [alex_ux]") == written("[ux] [alex_ux]")
  expect suggested("[channel] [alex_infra]") == written("[infra] [alex_infra]")
}

test "a list of names becomes their group" {
  expect suggested("Hi [priya], [tomas] and [mei]!") == written("Hi [payments]!")
}

test "a suggestion leaves names that are apart in the sentence" {
  expect suggested("[priya] asks, [mei] answers")
    == written("Priya Nair ([payments]) asks, Mei Tanaka answers")
}

test "a suggestion neither covers nor changes quoted chips" {
  expect suggested("> [apps] [edith]\n[apps] [sam]") == written("> [apps] [edith]\n[web] [sam]")
}

test "there's no suggestion without a smaller group that fits" {
  text = each(
    "",
    "[engineering]",
    "[priya]",
    "[priya] [tess]",
    "[payments] [priya] [mei]",
    "[channel] [sam] [isla]",
  )
  expect suggested(text) is none
}

test "a group isn't put in the place of someone who has muted it" {
  expect suggested("[arjun] [zoe]") is none
  expect suggested("[arjun] [femi]") == written("[android]")
}

test "a group that has none of the names is left alone" {
  expect suggested("[design] [priya]") is none
}

fn suggested_by_night(text: Str, choice: Choice) -> Group? {
  suggestion_for(written(text), at_night(:launch, choice))?.group
}

test "under Urgent a group replaces no names, even if it would wake just the same people" {
  text = "[hank] [alex_infra] [tomas]"
  expect Choice.all.map(choice => suggested_by_night(text, choice)) == [:oncall, :oncall, none]
}

test "a group that would wake someone new gives way to the next smallest" {
  expect suggested_by_night("[engineering] [hank] [yusuf]", :notify_later) == :oncall
  expect suggested_by_night("[engineering] [hank] [yusuf]", :urgent) == :platform
  expect suggested_by_night("[engineering] [alex_infra] [tomas]", :urgent) == :oncall
}

test "under Urgent no group replaces @oncall, whether or not it would wake anyone just then" {
  cells = written("[oncall] [yusuf]")
  setting = each(all_awake(:incidents), at_night(:incidents, :dont_notify))
  expect Choice.all.map(choice => suggestion_for(cells, Setting { ..setting, choice })?.group)
    == [:security, :security, none]
}

test "under Urgent a wider group beside @oncall still gives way" {
  found = suggestion_for(written("[engineering] [oncall] [yusuf]"), at_night(:incidents, :urgent))
  expect found?.cells == written("[security] [oncall] [yusuf]")
}

// README.md's rule, on a plain list of mentions: what's spoken once the group is used, if it may
// be.
fn modeled(group: Group, spoken: [Mention], setting: Setting) -> List<Mention>? {
  var named = Set<Person>()
  for mention in spoken {
    if mention is :person(person) and person != :nadia { _ = named.add(person) }
  }

  members = group.members()
  var kept = List<Mention>(), has_crowd = false
  for mention in spoken {
    crowd: List<Person> = match mention {
      :person(_) => []
      :group(other) => other.members()
      :channel => setting.roster.members
    }

    has_a_name = crowd.any(person => named.has(person))
    if has_a_name { has_crowd = true }
    must_stay = setting.choice == :urgent and mention == :group(:oncall)
    if must_stay or not has_a_name or crowd.size <= members.size { kept.push(mention) }
  }

  is_muted = members.any(person => named.has(person) and muted_groups(person).has(group))
  may_lose_names = not has_crowd and not is_muted and setting.choice != :urgent
  if may_lose_names and named.size > 1 and named.size >= members.size - named.size {
    kept.retain(mention => not (mention is :person(person) and named.has(person)))
  }

  if kept.size == spoken.size { return none }
  kept.push(:group(group))
  (before, after) =
    (Audience(Mentions { spoken }, setting), Audience(Mentions { spoken: kept }, setting))
  for person in named {
    if not members.has(person) or after.outcome(person) != before.outcome(person) { return none }
  }

  if Person.all.any(it => after.outcome(it) == :woken and before.outcome(it) != :woken) {
    return none
  }

  is_no_quieter = interrupted(after) > interrupted(before) or troubled(after) >= troubled(before)
  if has_crowd and is_no_quieter { none } else { kept }
}

fn interrupted(audience: Audience) -> Int {
  Person.all.count(person => audience.outcome(person) is :notified | :woken)
}

fn troubled(audience: Audience) -> Int {
  Person.all.count(person => audience.outcome(person) is :notified | :woken | :later | :quiet)
}

fn compare_with_model(spoken: [Mention], between: Str, setting: Setting) {
  quotation = written("“[engineering] [priya]” ")
  cells = quotation + spoken.flat_map(mention => written(between) + [Cell.chip(mention)])
  allowed = Group.all.filter(group => modeled(group, spoken, setting) is not none)
  suggestion = suggestion_for(cells, setting)
  expect (spoken, suggestion?.group) == (spoken, allowed.min_by(group => group.members().size))
  found = suggestion else return
  expect Set.of(mentions_in(found.cells).spoken)
    == Set.of(modeled(found.group, spoken, setting) else [])
  expect found.cells[..quotation.size] == quotation
  expect found.audience.people(:woken) == Audience(mentions_in(cells), setting).people(:woken)
}

type Picks = List<u8> where it.size <= 5
type Others = List<Mention> where it.size <= 2

// The names come from one group, or there would seldom be anything to suggest.
test "the suggestion is the smallest group that a plain model allows" (
  source: Group,
  picks: Picks,
  crowd: Group?,
  others: Others,
  channel: Channel,
  minute: Minute,
  choice: Choice,
  is_one_list: Bool,
) {
  members = source.members()
  var spoken = picks.map(pick => Mention.person(members[pick % members.size])) + others
  if crowd is some(group) { spoken.push(:group(group)) }
  by_city: List<Minute> = List.filled_by(City.all.size, city => (minute + 160 * city) % 1440)
  compare_with_model(spoken, if is_one_list { ", " } else { " then " }, Setting {
    roster: channel.roster(),
    clocks: Clocks { by_city },
    choice,
  })
}

test "the suggestion matches a plain model for any two people, alone or with a crowd" {
  set_time_limit(120s)
  setting = each(all_awake(:launch), all_awake(:incidents), at_night(:incidents, :urgent))
  text = each("", "[channel]", "[engineering]", "[apps] [leads]", "[oncall] [platform]")
  crowd = mentions_in(written(text)).spoken
  for at, first in Person.all {
    for second in Person.all[at..] {
      compare_with_model(crowd + [Mention.person(first), Mention.person(second)], " ", setting)
    }
  }
}

test "a suggestion doesn't make a quotation of another mention" {
  cells = written("[wren]' copy needs [web] and [payments]' plan, says [hana]")
  reworded = suggestion_for(cells, all_awake(:launch))?.cells else cells
  expect mentions_in(cells).spoken.has(:group(:web))
    and mentions_in(reworded).spoken.has(:group(:web))
}

table Between | spelling: Str {
  space       | " "
  comma       | ", "
  and_word    | " and "
  ampersand   | " & "
  words       | " then "
  line        | "\n"
  paragraph   | " \n\n"
  comma_line  | ",\n"
  line_and    | "\nand "
}

type Team = priya | tomas | mei | engineering | apps
type Names = List<(Team, Between)> where it.size <= 5

test "a suggestion keeps every line, and leaves each name on its own" (names: Names) {
  cells = written(names.map(((name, gap)) => "[{name.name}]{gap.spelling}").join(""))
  found = suggestion_for(cells, all_awake(:launch)) else return
  lines = text_of(cells).replace("\u{a0}", " ").split('\n').list().map(line => Text(line))
  reworded = text_of(found.cells).replace("\u{a0}", " ").split('\n').list().map(line => Text(line))
  expect reworded.size == lines.size
  if lines.count(line => found.replaced.any(it => line.contains(it.label()))) < 2 { return }
  for at, line in lines {
    for person in Person.all {
      expect reworded[at].contains(person.label()) == line.contains(person.label())
    }
  }
}
