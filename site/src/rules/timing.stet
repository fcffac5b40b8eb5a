// The times at which a message could be sent.

const step = 30m
pub const slot_count = 48

// Now, and then each half hour on the clock for the rest of a day.
pub fn slots_from(now: Moment) -> List<Moment> {
  last_mark = now - Duration.from_ms(now.ms().floor_mod(step.ms()))
  List.filled_by(slot_count, slot => if slot == 0 { now } else { last_mark + step * slot })
}

// Given how many people each slot would notify, returns the soonest that notifies the most.
pub fn best_slot(counts: [Size]) -> Size {
  require not counts.is_empty()
  claim result < counts.size
  claim every slot in 0..counts.size { counts[slot] <= counts[result] }
  claim every slot in 0..result { counts[slot] < counts[result] }

  var best = 0
  for slot, count in counts {
    if count > counts[best] { best = slot }
  }

  best
}
