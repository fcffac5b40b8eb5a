import ../directory/people { City, Person }
import ./quiet_hours { Minute }

// The time in each city at one moment, in the order of `City.all`.
pub data Clocks { by_city: List<Minute> } where by_city.size == City.all.size

pub fn Clocks.local_time(self, person: Person) -> Minute { @by_city[Int(person.city)] }

pub fn Clocks.is_quiet(self, person: Person) -> Bool { person.quiet_hours.has(@local_time(person)) }
