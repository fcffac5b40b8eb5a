import ./helpers { all_awake, written }
import ./zones { mentions_in }

fn reason(person: Person, text: Str) -> Text {
  reason_for(person, mentions_in(written(text)), all_awake(:launch))
}

test "each mention that reaches someone is a route, unless it's quoted" {
  mentions = mentions_in(written("[tess] [apps] [design] `[leads]` [channel]"))
  expect routes_to(:tess, mentions, all_awake(:launch))
    == ["by name", "@apps › mobile › ios", "@channel"]
}

test "a reason names just what was muted and mentioned" {
  expect reason(:zoe, "[mobile]") == "Has muted @mobile, but not their own name."
  expect reason(:wren, "[brand]") == "Has muted this channel."
}

test "someone who isn't mentioned is still said to be shut out" {
  expect reason(:otto, "") == "Not mentioned. Guests see only the channels that they're added to."
  expect reason(:hana, "") == "Not mentioned."
}
