// What this version of the page and earlier ones have saved. It's 09:00 UTC on 1 March 2027.
import test_tabs { BrowserTab, css, open_tab, role, wait }
import ../rules/field_text { cells_of }
import ../rules/helpers { written }
import ../rules/post { Post }
import ./steps { keys, listed, open_empty, receipts, saved_history, times }

with test_tabs

// The history has every field that's saved, spelled out so that a renamed one would be noticed.
fn open_full_history(time_of_sending: Str) -> BrowserTab {
  history = `{"posts":[{"id":1,"channel":"launch","cells":[{"chip":{"group":"payments"}}],`
    + `"at":"2027-03-01T#:00.000Z","notified":["priya"],`
    + `"written_at":"2027-03-01T07:00:00.000Z","woken":["priya"],`
    + `"waits":[{"person":"tomas","until":"2027-03-01T10:00:00.000Z","is_stopped":false},`
    + `{"person":"mei","until":"2027-03-01T20:00:00.000Z","is_stopped":true}],`
    + `"is_sent_early":true}],`
    + `"newcomers":[{"channel":"launch","person":"otto"}],`
    + `"departures":[{"channel":"launch","person":"femi"}]}`
  tab = open_empty()
  tab.store(:local, "history", history.replace("#", time_of_sending))
  tab.reload()
  tab
}

const full_receipt: List<Text> = [
  "Notified 1 person: Priya Nair",
  "Woke 1 of them: Priya Nair",
  "1 person waiting: Tomás Rocha until 10:00",
  "Stopped for 1 person: Mei Tanaka",
]

fn buttons(tab: BrowserTab) -> List<Text> {
  names: List<Text> = ["Send now", "Stop the rest"]
  names.filter(name => tab.count(role(:button, name)) > 0)
}

test "a history with every field opens with its receipt, its buttons and its channel's members" {
  tab = open_full_history("08:00")
  expect receipts(tab) == full_receipt and buttons(tab) == ["Stop the rest"]
  tab.type("Message", "@Otto Brandt @Femi Balogun!")
  expect listed(tab, :notified) == ["Otto Brandt"] and listed(tab, :not_joined) == ["Femi Balogun"]
}

test "a message from Send now that's ahead of the clock reads as scheduled, but has no button" {
  tab = open_full_history("09:30")
  expect receipts(tab)[..2]
    == ["Scheduled to notify 1 person: Priya Nair", "Will wake 1 of them: Priya Nair"]
  expect receipts(tab)[2..] == full_receipt[2..] and buttons(tab).is_empty()
  wait(30m)
  expect receipts(tab) == full_receipt and buttons(tab) == ["Stop the rest"]
}

test "a message that was saved without the time of writing is still read" {
  tab = open_empty()
  post =
    `{"id":1,"channel":"launch","cells":[],"at":"2027-02-01T09:00:00.000Z","notified":["hank"]}`
  tab.store(:local, "history", `{"posts":[` + post + `],"newcomers":[]}`)
  tab.reload()
  expect receipts(tab) == ["Notified 1 person: Hank Morrow"]
}

test "a scheduled message that was saved with an outsider loses them when the page opens" {
  tab = open_tab("/")
  post = Post {
    id: 1,
    channel: :launch,
    cells: written("[hank] [otto]"),
    at: Clock.now() + 1h,
    notified: [:hank, :otto],
  }

  tab.store(:local, "history", saved_history(post))
  tab.reload()
  expect receipts(tab) == ["Scheduled to notify 1 person: Hank Morrow"]
}

// Otto isn't in the channel. An earlier version could save that, and knew nothing of waking.
test "Send now works for a message that an earlier version saved" {
  tab = open_empty()
  post = `{"id":1,"channel":"launch","cells":[],"at":"2027-03-01T21:00:00.000Z",`
    + `"notified":["hank","mei","otto"]}`
  tab.store(:local, "history", `{"posts":[` + post + `],"newcomers":[]}`)
  if each(false, true) { tab.reload() }
  tab.click("Send now")
  expect times(tab) == ["9:00 AM"]
  expect receipts(tab)
    == ["Notified 1 person: Hank Morrow", "1 person waiting: Mei Tanaka until 20:00"]
}

test "a name that was sent as text isn't drawn as a mention, and is no recent contact" {
  tab = open_empty()
  post = Post {
    id: 1,
    channel: :launch,
    cells: cells_of("cc @web"),
    at: Clock.now() - 1h,
    notified: [],
  }

  tab.store(:local, "history", saved_history(post))
  tab.reload()
  expect tab.texts(css(".sent")) == ["cc @web"] and tab.count(css(".sent .mention")) == 0
  keys(tab, "@")
  expect tab.texts(css(".offer strong"))[0] == "Priya Nair"
}
