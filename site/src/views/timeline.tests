// By UTC, Priya is quiet from 16:30 to 01:30, and the Alex Kim in New York from 03:00 to 13:00.
import test_tabs { BrowserTab, css, open_blank_tab, role, wait }
import ./steps { keys, listed, open_at, open_empty, receipts }

with test_tabs

test "the bars follow each person's day" {
  tab = open_empty()
  tab.set_reduced_motion(true)
  keys(tab, "@priya\n@alex kim u\n@hank\n")
  thirds = tab.bounding_boxes(css(".bar")).map(box => (box.height * 3.0 / 52.0).to_fixed(0))
  expect thirds.join("") == "2".repeat(8) + "3".repeat(7) + "2".repeat(18) + "333" + "2".repeat(12)
}

test "the best time is the soonest that reaches the most, and a message can wait for it" {
  tab = open_empty()
  keys(tab, "@priya\n@alex kim u\n")
  expect tab.texts(css(".timeline p")) == ["Sending now finds 1 of 2 outside quiet hours"]
  tab.click("Best: 2 at 13:00")
  expect listed(tab, :notified) == ["Priya Nair", "Alex Kim (UX)"]
  tab.click("Send at 13:00")
  expect receipts(tab) == ["Scheduled to notify 2 people: Priya Nair, Alex Kim (UX)"]
  expect tab.texts(css(".timeline p")) == ["Sending now"]
  wait(4h)
  expect receipts(tab) == ["Notified 2 people: Priya Nair, Alex Kim (UX)"]
}

test "a chosen time stays put as the clock runs, and becomes now once it has passed" {
  tab = open_empty()
  tab.type("Time to send", "2")
  wait(40m)
  expect tab.texts(css(".timeline p")) == ["Sending at 10:00"] and tab.value("Time to send") == "1"
  wait(25m)
  expect tab.texts(css(".timeline p")) == ["Sending now"]
}

test "times are by the writer's own clock" {
  tab = open_blank_tab()
  tab.set_time_zone("Asia/Kathmandu")
  tab.visit("/")
  tab.type("Time to send", "20")
  expect tab.texts(css(".timeline strong")) == ["Sending at 00:45 tomorrow"]
  tab.click("Back to now")
  expect tab.value("Time to send") == "0"
}

// A digit for each bar, when the draft mentions one person.
fn bars(tab: BrowserTab) -> Text {
  tab.bounding_boxes(css(".bar")).map(box => (box.height / 52.0).to_fixed(0)).join("")
}

fn slot_name(tab: BrowserTab, slot: Int) -> Text {
  tab.type("Time to send", "{slot}")
  tab.texts(css(".timeline strong")).join("").replace("Sending at ", "")
}

// New York's clocks go forward at 07:00 UTC on 14 March.
test "ten quiet hours last nine when the clocks go forward, and a message waits just that long" {
  tab = open_at("2027-03-13T20:10:00Z")
  keys(tab, "@alex kim u\n")
  expect bars(tab) == "1".repeat(14) + "0".repeat(18) + "1".repeat(16)
  tab.type("Time to send", "32")
  expect tab.texts(css(".reason")) == ["It's 08:00 in New York."]
  tab.click("Send at 12:00 tomorrow")
  wait(15h + 49m)
  expect receipts(tab) == ["Scheduled to notify 1 person: Alex Kim (UX)"]
  wait(1m)
  expect receipts(tab) == ["Notified 1 person: Alex Kim (UX)"]
}

// Sydney's go back at 16:00 UTC on 3 April.
test "nine quiet hours last ten when the clocks go back, and nobody is woken in the last" {
  tab = open_at("2027-04-03T06:10:00Z")
  keys(tab, "@isla\n")
  expect bars(tab) == "1".repeat(10) + "0".repeat(20) + "1".repeat(18)
  tab.type("Time to send", "29")
  expect tab.texts(css(".reason")) == ["It's 06:30 in Sydney, and quiet until 07:00."]
  tab.click("Send at 20:30")
  expect receipts(tab) == ["Scheduled to notify nobody"]
}

test "when the writer's clock goes forward, the chart skips an hour and can end in two days" {
  tab = open_at("2027-03-27T23:45:00Z", zone: "Europe/Lisbon")
  expect [2, 3, 46, 47].map(slot => slot_name(tab, slot))
    == ["00:30 tomorrow", "02:00 tomorrow", "23:30 tomorrow", "00:00 in two days"]
}

test "when the writer's clock goes back, a time that comes twice says which is meant" {
  tab = open_at("2027-04-03T14:10:00Z", zone: "Australia/Sydney")
  expect [2, 3, 4, 5, 6].map(slot => slot_name(tab, slot))
    == ["02:00", "02:30", "the second 02:00", "the second 02:30", "03:00"]
}

test "each city has its own time, in March and in July" {
  (moment, expected) = each(
    ("2027-03-02T12:00:00Z", "21:00 13:00 13:00 04:00 12:00 17:30 23:00 09:00 07:00"),
    ("2027-07-02T12:00:00Z", "21:00 13:00 14:00 05:00 13:00 17:30 22:00 09:00 08:00"),
  )
  tab = open_at(moment)

  // They're in Seoul, Lagos, Berlin, Seattle, Lisbon, Bengaluru, Sydney, São Paulo and New York.
  names = [
    "Hana Seo", "Amara Eze", "Edith Novak", "Tess Walker", "Leo Fontaine", "Priya Nair",
    "Owen Price", "Rafael Costa", "Marcus Bell",
  ]
  tab.click(role(:tab, "general"))
  var times = List<Text>()
  for name in names {
    tab.type("Message", "@{name}")
    times.push(tab.texts(css(".reason")).join("").replace("It's ", "").first_bytes(5))
  }

  expect times.join(" ") == expected
}

fn expect_heading_clear(tab: BrowserTab) {
  (heading, chart) = (tab.bounding_box(css(".timeline")), tab.bounding_box(css(".chart")))
  for box in tab.bounding_boxes(css(".timeline p, .timeline button")) {
    expect box.y >= heading.y and box.y + box.height <= chart.y
  }

  expect not tab.overflows_horizontally(css("html, main, .timeline"))
}

test "the chart's heading stays clear of the bars, and doesn't move them as the time is dragged" {
  set_time_limit(120s)
  tab = open_empty()
  tab.type("Message", "@engineering!")
  for width in [320, 390, 540, 770, 1280] {
    tab.resize(width, 800)
    var heights = Set<Text>()
    for slot in [0, 4, 12, 32] {
      tab.type("Time to send", "{slot}")
      expect_heading_clear(tab)
      _ = heights.add(tab.bounding_box(css(".timeline")).height.to_fixed(0))
    }

    expect (width, heights.size) == (width, 1)
  }
}

test "the chart's longest heading stays clear of the bars, on a night when the clocks go back" {
  tab = open_at("2027-04-03T06:10:00Z", zone: "Australia/Sydney")
  tab.type("Message", "@channel!")
  tab.type("Time to send", "21")
  expect tab.texts(css(".timeline strong")) == ["Sending at the second 02:30 tomorrow"]
  for width in [320, 540] {
    tab.resize(width, 800)
    expect_heading_clear(tab)
  }
}
