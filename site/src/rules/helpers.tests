import ../directory/channels { Channel }
import ../directory/groups { Group }
import ../directory/people { City, Person }
import ./audience { Choice, Setting }
import ./clocks { Clocks }
import ./mention { Mention }
import ./message { Cell, letters }
import ./quiet_hours { Minute }
import ./timing { slots_from }
import ./waiting { Day, Reading }

// Makes a message from text in which each chip is an id in brackets, as in "hi [alex_ux]".
pub fn written(text: Str) -> List<Cell> {
  (before, some(rest)) = text.cut('[') else return letters(text)
  (id, after) = rest.cut(']')
  letters(before) + [Cell.chip(mention_of(id))] + written(after else "")
}

pub fn mention_of(id: Str) -> Mention {
  if id == "channel" { return :channel }
  if Person.from_name(id) is some(person) { return :person(person) }
  :group(Group.from_name(id) else panic("nobody has that id"))
}

// It's half past five in the afternoon everywhere, which is in nobody's quiet hours.
pub fn all_awake(channel: Channel) -> Setting {
  Setting { roster: channel.roster(), clocks: everywhere(17 * 60 + 30) }
}

// It's three in the morning everywhere, when all but Hank and Noah are in their quiet hours.
pub fn at_night(channel: Channel, choice: Choice) -> Setting {
  Setting { roster: channel.roster(), clocks: everywhere(3 * 60), choice }
}

// That many hours after a midnight in UTC.
pub fn at_hour(hour: Int) -> Moment { Moment.epoch() + 1h * hour }

// A day on which every city keeps UTC.
pub fn day_from(start: Moment) -> Day {
  Day { readings: slots_from(start).map(at => Reading { at, clocks: utc_everywhere(at) }) }
}

fn utc_everywhere(at: Moment) -> Clocks {
  everywhere(at.seconds().floor_div(60).floor_mod(24 * 60))
}

fn everywhere(time: Minute) -> Clocks { Clocks { by_city: List.filled(City.all.size, time) } }
