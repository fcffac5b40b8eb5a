// The time, here and in each city.
import locale
import ../directory/people { City }
import ../rules/quiet_hours { Minute, minutes_a_day }

pub var now = Clock.now()

task keep_time {
  loop {
    await sleep(1m - Duration.from_ms(Clock.now().ms().floor_mod(1m.ms())))
    @now = Clock.now()
  }
}

pub fn clocks_at(moment: Moment) -> List<Minute> {
  City.all.map(city => minute_at(moment, city.zone))
}

// With no zone, this is the time on the reader's own device.
pub fn minute_at(moment: Moment, zone: Str = "") -> Minute {
  offset = locale.utc_offset(moment, zone) else panic("every browser knows these time zones")
  (moment + offset).ms().floor_div(1m.ms()).floor_mod(minutes_a_day)
}
