// The part of each day in which someone doesn't want to be interrupted.

pub const minutes_a_day = 24 * 60

// A time on a wall clock, in minutes since midnight.
pub type Minute = Int where 0 <= it < minutes_a_day
type Hour = Int where 0 <= it < 24

// Quiet hours may run past midnight. If they end when they begin, there are none.
pub data QuietHours { from: Minute, until: Minute }

pub const never_quiet = QuietHours { from: 0, until: 0 }

pub fn quiet(from: Hour, until: Hour) -> QuietHours {
  QuietHours { from: from * 60, until: until * 60 }
}

pub fn QuietHours.has(self, time: Minute) -> Bool {
  // It's quiet when less time has passed since the hours began than they last.
  claim result
    == ((time - @from).floor_mod(minutes_a_day) < (@until - @from).floor_mod(minutes_a_day))

  if @from <= @until { @from <= time < @until } else { time >= @from or time < @until }
}

pub fn clock_text(time: Minute) -> Text { "{(time / 60).zero_pad(2)}:{(time % 60).zero_pad(2)}" }
