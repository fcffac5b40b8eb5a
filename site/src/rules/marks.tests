test "no mark in the table is passed over" {
  for marks in Marks.all {
    expect (marks.opening + marks.closing).all(mark => is_quotation_mark(:letter(mark)))
  }
}
