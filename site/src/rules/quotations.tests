import ./message { letters }

test "no mark in the table is passed over" {
  for marks in Marks.all {
    expect letters("{marks.opening}{marks.closing}").all(is_quotation_mark)
  }
}
