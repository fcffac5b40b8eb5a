test "every mark in the table of kinds is known as a quotation mark" {
  for marks in Marks.all {
    expect (marks.opening + marks.closing).all(mark => is_quotation_mark(:letter(mark)))
  }
}
