// Steps that the page's tests share.
import json
import test_tabs { BrowserTab, css, open_blank_tab, open_tab, role, wait }
import time
import ../rules/audience { Outcome }
import ../rules/post { Post }
import ../state/clock { WallClock }

// The date can move on while the page's timers stand still, as when a laptop sleeps.
// During a `wait` the page reads this a timer late, so it doesn't suit a test of an exact minute.
// Nor can a page that's being reloaded call it.
pub shared type JumpingClock { pub ahead: Duration = 0s }

pub JumpingClock is WallClock {
  fn now(self) -> Moment { Clock.now() + @ahead }
}

pub fn open_empty() -> BrowserTab {
  tab = open_tab("/")
  tab.type("Message", "")
  tab
}

pub fn open_at(moment: Str, zone: Str = "UTC") -> BrowserTab {
  tab = open_blank_tab()
  tab.set_time_zone(zone)
  tab.set_reduced_motion(true)

  // A wait rounds down.
  wait((time.parse(moment) else panic("that's a moment")) - Clock.now() + 1ms)
  tab.visit("/")
  tab.type("Message", "")
  tab
}

// An urgent draft in #incidents, at an hour when two of the four on call are asleep.
pub fn open_incident() -> BrowserTab {
  tab = open_at("2027-03-02T01:00:00Z")
  tab.click(role(:tab, "incidents"))
  tab.click("Urgent")
  tab.focus("Message")
  tab
}

// Those who are notified, and those who are woken.
pub fn hearers(tab: BrowserTab) -> (List<Text>, List<Text>) {
  (listed(tab, :notified), listed(tab, :woken))
}

pub const on_call: (List<Text>, List<Text>) =
  (["Alex Kim (Infra)", "Hank Morrow"], ["Yusuf Demir", "Tomás Rocha"])

pub const on_call_and_priya: (List<Text>, List<Text>) =
  (on_call.0, ["Yusuf Demir", "Priya Nair", "Tomás Rocha"])

// Types at the caret, where `tab.type` would replace the whole message.
pub fn keys(tab: BrowserTab, text: Str) {
  for key in text.chars {
    tab.press(match key {
      ' ' => "space"
      '\n' => "enter"
      else => "{key}"
    })
  }
}

// The field's text, with an underscore for each of a chip's spaces.
pub fn message(tab: BrowserTab) -> Text { tab.value("Message").replace("\u{a0}", "_") }

pub fn headline(tab: BrowserTab) -> Text { tab.texts(css("aside h2")).join("") }

pub fn listed(tab: BrowserTab, outcome: Outcome) -> List<Text> {
  tab.texts(css("aside .is-{outcome.name} .person strong"))
}

pub fn chosen(tab: BrowserTab) -> Text { tab.texts(css(".choice [aria-pressed=true]")).join("") }

pub fn receipts(tab: BrowserTab) -> List<Text> { tab.texts(css(".receipt")) }

pub fn receipt_from_ctrl_enter(tab: BrowserTab) -> Text {
  tab.press("ctrl+enter")
  receipts(tab).join("")
}

// What storage holds for a history with one post, and no newcomers.
pub fn saved_history(post: Post) -> Text { `{"posts":[` + json.encode(post) + `],"newcomers":[]}` }

pub fn write(tab: BrowserTab, text: Str, choice: Str) {
  tab.type("Message", text)
  tab.click(choice)
}

pub fn open_with(text: Str, choice: Str) -> BrowserTab {
  tab = open_empty()
  write(tab, text, choice)
  tab
}

// Its label changes with the audience.
pub const send_button = css(".composer .primary")

pub fn send_later(text: Str) -> BrowserTab {
  tab = open_with(text, "Notify later")
  tab.click(send_button)
  tab
}

// For a tab whose clock is still at 09:00.
pub fn schedule(tab: BrowserTab, text: Str, hour: Int, choice: Str = "Don't notify") {
  write(tab, text, choice)
  tab.type("Time to send", "{2 * (hour - 9)}")
  tab.click(send_button)
}

// The newest toast is the first.
pub fn undo(tab: BrowserTab, place: Int = 1) {
  tab.click(css(".toast:nth-child({place}) button", text: "Undo"))
  wait(1s)
}

// The time on each of the writer's messages, which have to be dated 1 March.
pub fn times(tab: BrowserTab) -> List<Text> {
  dates = tab.texts(css("article:has(.sent) header small"))
  dates.map(date => date.replace("Mar 1, 2027, ", "").replace("\u{202f}", " "))
}
