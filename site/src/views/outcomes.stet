// How each outcome is named and pictured. Its color is in style.css.
import icons
import ../rules/audience { Outcome }
import ../state/clock

// The outcomes that are listed, in their order on the page.
pub const listed: List<Outcome> = [
  :no_access, :not_joined, :woken, :notified, :later, :quiet, :muted, :only_quoted,
]

pub table heading(outcome: Outcome) -> Str {
  :notified    => "Notified"
  :woken       => "Woken"
  :later       => "Notified later"
  :quiet       => "In quiet hours"
  :muted       => "Muted"
  :not_joined  => "Not in the channel"
  :no_access   => "Can't see it"
  :only_quoted => "Only quoted"
  :unmentioned => "Not mentioned"
  :author      => "You"
}

pub table picture(outcome: Outcome) -> icons.Drawing {
  :notified               => icons.bell_ring
  :woken                  => icons.siren
  :later                  => icons.clock
  :quiet                  => icons.moon
  :muted                  => icons.bell_off
  :not_joined             => icons.door_open
  :no_access              => icons.lock
  :only_quoted            => icons.quote
  :unmentioned or :author => icons.user
}

pub fn people(count: Int) -> Text { count.with_noun("person", "people") }

// The word for the count that goes beside "later".
pub fn time_of_sending() -> Str {
  if clock.has_later_slot { "then" } else { "now" }
}
