// What was said in each channel before the writer arrived.
import ./channels { Channel }
import ./people { Person }

pub fn chatter(channel: Channel) -> List<(Person, Str)> {
  match channel {
    :launch => [
      (:marcus, "Launch is still on for Thursday. Shout if anything looks shaky."),
      (:tomas, "Card payments pass on staging. Refunds are next."),
      (
        :greta,
        "A gentle plea: I was pinged nine times yesterday, and none of it was about databases.",
      ),
    ]
    :general => [
      (:edith, "Expenses for last month are due on Friday."),
      (:isla, "Good morning from Sydney, where the last announcement landed at three a.m."),
    ]
    :incidents => [
      (:hank, "The queue has drained, and latency is back to normal."),
      (:ines, "Thanks. Please keep customers' details in this channel only."),
    ]
    :critique => [
      (:alex_ux, "Three takes on the receipt screen are ready. I secretly like the second."),
      (:otto, "I can redraw the empty basket once you've picked one."),
    ]
  }
}
