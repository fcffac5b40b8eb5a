import time

test "the slots after the first fall on the half hour" {
  slots = slots_from(time.parse("2027-03-01T23:41:00Z") else panic("that's a moment"))
  expect "{slots[0]} {slots[1]}" == "2027-03-01T23:41:00.000Z 2027-03-02T00:00:00.000Z"
  expect "{slots[47]}" == "2027-03-02T23:00:00.000Z"
}
