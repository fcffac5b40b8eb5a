// The time, here and in each city, and when the draft is to be sent.
import locale
import storage
import tab
import ../directory/people { City }
import ../rules/clocks { Clocks }
import ../rules/quiet_hours { Minute, clock_text, minutes_a_day }
import ../rules/timing { slots_from }
import ../rules/waiting { Day, Reading }

// The date is read through a port of the page's own, so that a test can make it jump.
pub port WallClock {
  now() -> Moment
}

pub data DeviceClock {}

pub DeviceClock is WallClock {
  fn now(self) -> Moment { Clock.now() }
}

pub var now = WallClock.now()
live chosen = storage.slot<Moment?>("send_time", none, area: :session)

pub live slots = slots_from(@now)

// A time that has passed is no longer a slot, and gives way to now.
pub live slot: Size = @slots.find_where(at => @chosen.value == at) else 0
pub live send_time = @slots[@slot]
pub live has_later_slot = @slot > 0
pub live when = if @has_later_slot { "at {label(@send_time)}" } else { "now" }
pub live send_day = day_from(@send_time)

// Receipts go by whole minutes, since `now` is read once a minute, and another tab's may be later.
pub live end_of_minute = @now.round_down(1m) + 1m - 1us

task keep_time {
  // A timer runs late in a hidden tab or on a sleeping laptop.
  restart on tab.visible

  loop {
    catch_up()
    await sleep(1m - Duration.from_ms(@now.ms().floor_mod(1m.ms())))
  }
}

pub fn catch_up() { @now = WallClock.now() }

pub fn read() -> Moment {
  catch_up()
  @now
}

pub fn choose(position: Size) { @chosen.set(@slots[position]) }

pub fn is_ahead(moment: Moment) -> Bool { moment > @end_of_minute }

// Names a time that's at most two days ahead. When the clocks change, a day can have an hour twice.
pub fn label(moment: Moment) -> Text {
  (today, date) = (locale.local_date(@now), locale.local_date(moment))
  day = if date == today {
    ""
  } else if date == today?.plus_days(1) {
    " tomorrow"
  } else {
    " in two days"
  }

  which = if minute_at(moment - 1h) == minute_at(moment) { "the second " } else { "" }
  "{which}{clock_text(minute_at(moment))}{day}"
}

pub fn day_from(start: Moment) -> Day {
  Day { readings: slots_from(start).map(at => Reading { at, clocks: clocks_at(at) }) }
}

pub fn clocks_at(moment: Moment) -> Clocks {
  Clocks { by_city: City.all.map(city => minute_at(moment, city.zone)) }
}

// With no zone, this is the time on the reader's own device.
pub fn minute_at(moment: Moment, zone: Str = "") -> Minute {
  offset = locale.utc_offset(moment, zone) else panic("every browser knows these time zones")
  (moment + offset).ms().floor_div(1m.ms()).floor_mod(minutes_a_day)
}
