// By UTC, Priya is quiet from 16:30 to 01:30, and the Alex Kim in New York from 03:00 to 13:00.
import test_tabs { css, open_blank_tab, wait }
import ./steps { keys, listed, open_empty }

with test_tabs

test "the bars follow each person's day" {
  tab = open_empty()
  tab.set_reduced_motion(true)
  keys(tab, "@priya\n@alex kim u\n@hank\n")
  thirds = tab.bounding_boxes(css(".bar")).map(box => (box.height * 3.0 / 52.0).to_fixed(0))
  expect thirds.join("") == "2".repeat(8) + "3".repeat(7) + "2".repeat(18) + "333" + "2".repeat(12)
}

test "the best time is the soonest that reaches the most, and a message can wait for it" {
  tab = open_empty()
  keys(tab, "@priya\n@alex kim u\n")
  expect tab.texts(css(".timeline p")) == ["Sending now finds 1 of 2 outside quiet hours"]
  tab.click("Best: 2 at 13:00")
  expect listed(tab, :notified) == ["Priya Nair", "Alex Kim (UX)"]
  tab.click("Send at 13:00")
  expect tab.texts(css(".receipt")) == ["Scheduled to notify 2 people: Priya Nair, Alex Kim (UX)"]
  expect tab.texts(css(".timeline p")) == ["Sending now"]
  wait(4h)
  expect tab.texts(css(".receipt")) == ["Notified 2 people: Priya Nair, Alex Kim (UX)"]
}

test "a chosen time stays put as the clock runs, and becomes now once it has passed" {
  tab = open_empty()
  tab.type("Time to send", "2")
  wait(40m)
  expect tab.texts(css(".timeline p")) == ["Sending at 10:00"] and tab.value("Time to send") == "1"
  wait(25m)
  expect tab.texts(css(".timeline p")) == ["Sending now"]
}

test "times are by the writer's own clock" {
  tab = open_blank_tab()
  tab.set_time_zone("Asia/Kathmandu")
  tab.visit("/")
  tab.type("Time to send", "20")
  expect tab.texts(css(".timeline strong")) == ["Sending at 00:45 tomorrow"]
  tab.click("Back to now")
  expect tab.value("Time to send") == "0"
}
