import ./helpers { all_awake, written }

fn suggested(text: Str) -> List<Cell>? { suggestion_for(written(text), all_awake(:launch))?.cells }

test "the smallest group that has everyone named takes the place of a wider one" {
  expect suggested("[engineering]: [tess] [lucas]") == written("[ios]: [tess] [lucas]")
  expect suggested("[engineering]: [tess] [arjun]") == written("[mobile]: [tess] [arjun]")
  expect suggested("[channel]: [priya] [alex_ux]") == written("[checkout]: [priya] [alex_ux]")
}

test "a namesake leads to their own group" {
  expect suggested("[channel] [alex_ux]") == written("[ux] [alex_ux]")
  expect suggested("[channel] [alex_infra]") == written("[infra] [alex_infra]")
}

test "a list of names becomes their group" {
  expect suggested("Hi [priya], [tomas] and [mei]!") == written("Hi [payments]!")
}

test "names that are apart stay in the sentence" {
  expect suggested("[priya] asks, [mei] answers")
    == written("Priya Nair ([payments]) asks, Mei Tanaka answers")
}

test "quoted chips are neither covered nor changed" {
  expect suggested("> [apps] [edith]\n[apps] [sam]") == written("> [apps] [edith]\n[web] [sam]")
}

test "there's no suggestion without a smaller group that fits" {
  text = each(
    "",
    "[engineering]",
    "[priya]",
    "[priya] [tess]",
    "[payments] [priya] [mei]",
    "[channel] [sam] [isla]",
  )
  expect suggested(text) is none
}

test "a group isn't put in the place of someone who has muted it" {
  expect suggested("[arjun] [zoe]") is none
  expect suggested("[arjun] [femi]") == written("[android]")
}

test "a group that has none of the names is left alone" {
  expect suggested("[design] [priya]") is none
}
