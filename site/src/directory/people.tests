test "no two people have the same label, even ignoring case and accents" {
  expect Set.of(Person.all.map(person => text_search.fold(person.label()))).size == Person.all.size
}

test "namesakes are told apart by team, or by city if they share a team" {
  expect Person.alex_infra.label() == "Alex Kim (Infra)"
  expect Person.alex_ux.label() == "Alex Kim (UX)"
  expect Person.maria_lisbon.label() == "Maria Silva (Lisbon)"
  expect Person.maria_sao_paulo.label() == "Maria Silva (São Paulo)"
  expect Person.priya.label() == "Priya Nair"
}
