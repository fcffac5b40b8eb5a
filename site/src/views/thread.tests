// The order of the thread, and what its receipts say.
import json
import test_tabs { BrowserTab, css, open_tab, role, wait }
import ../rules/history { History }
import ../rules/post { Post }
import ../rules/waiting { Wait }
import ./steps { open_empty, receipts, saved_history }

with test_tabs

test "a message that's sent at once isn't called scheduled in a tab that was opened earlier" {
  first = open_tab("/")
  wait(20s)
  second = open_empty()
  second.click(role(:tab, "incidents"))
  second.type("Message", "@Marcus Bell @Hank Morrow ")
  second.click("Send and notify 1")
  expect receipts(first).is_empty()
  first.click(role(:tab, "incidents"))
  expect receipts(first) == ["Notified 1 person: Hank Morrow"]
}

test "a reply from a tab that was opened earlier comes after the question" {
  first = open_empty()
  wait(20s)
  second = open_empty()
  for (tab, text) in [(second, "question"), (first, "reply")] {
    tab.type("Message", text)
    tab.click("Send")
    wait(5s)
  }

  expect first.texts(css(".sent")) == ["question", "reply"]
}

test "a message goes out when Send is pressed, however long ago the clock was read" {
  tab = open_empty()
  for pause in [7s, 45s, 61s, 3h + 30s] {
    tab.type("Message", "hi")
    wait(pause)
    tab.click("Send")
    history = json.decode<History>(tab.stored(:local, "history") else "")
    expect history.posts.last() is some(post) and (post.at - Clock.now()).ms().abs() < 1000
  }
}

test "bringing back an older message doesn't make its Alex Kim the latest contact" {
  tab = open_empty()
  for name in ["@Alex Kim (UX)", "@Alex Kim (Infra)"] {
    tab.type("Message", name)
    tab.press("ctrl+enter")
    wait(2m)
  }

  tab.click(css("article:nth-last-of-type(2) button"))
  tab.click("Undo")
  tab.type("Message", "@alex")
  expect tab.texts(css(".offer strong")) == ["Alex Kim (Infra)", "Alex Kim (UX)"]
}

// The order of the thread, and of the offers.
fn orders(tab: BrowserTab) -> List<Text> {
  tab.type("Message", "@")
  shown = tab.texts(css(".sent, .offer strong"))
  tab.type("Message", "")
  shown
}

test "deleting any message and undoing that changes nothing, be it sent or scheduled" {
  set_time_limit(120s)
  slots = each([0, 0, 0], [4, 4, 4], [9, 0, 4])
  tab = open_empty()
  for at, name in ["@web", "@ios", "@ux"] {
    tab.type("Time to send", "{slots[at]}")
    tab.type("Message", name)
    tab.press("ctrl+enter")
    wait(1s)
  }

  before = orders(tab)
  expect before[3..6] == ["ux", "ios", "web"]
  for place in 1..=3 {
    tab.click(css("article:nth-last-of-type({place}) [aria-label='Delete message']"))
    tab.click("Undo")
    wait(1s)
    expect orders(tab) == before
  }
}

test "a receipt says who's woken and who waits, and moves each on when their time comes" {
  tab = open_empty()
  nine = Clock.now().round_down(1h)
  post = Post {
    id: 1,
    channel: :launch,
    cells: [],
    at: nine + 1h,
    notified: [:hank, :mei],
    woken: [:mei],
    waits: [
      Wait { person: :lucas, until: nine + 2h },
      Wait { person: :priya, until: nine + 16h + 30m },
    ],
  }

  tab.store(:local, "history", saved_history(post))
  expect receipts(tab) == [
    "Scheduled to notify 2 people: Hank Morrow, Mei Tanaka",
    "Will wake 1 of them: Mei Tanaka",
    "2 people waiting: Lucas Ferreira until 11:00, Priya Nair until 01:30 tomorrow",
  ]
  wait(2h)
  expect receipts(tab) == [
    "Notified 3 people: Hank Morrow, Mei Tanaka, Lucas Ferreira",
    "Woke 1 of them: Mei Tanaka",
    "1 person waiting: Priya Nair until 01:30 tomorrow",
  ]
}
