import ./helpers { written }
import ./zones { zones_of }

fn query(text: Str) -> Text? {
  cells = written(text)
  query_in(Draft(cells), zones_of(cells))?.text
}

fn offered(typed: Str, recent: [Mention] = []) -> List<Text> {
  offers_for(typed, recent).map(offer => offer.mention.label())
}

test "a query runs from an at sign to the caret" {
  expect query("hi @") == "" and query("(@alex k") == "alex k" and query("[web]/@i") == "i"
}

test "addresses, links, code and a lone at sign aren't queries" {
  expect query(
    each(
      "",
      "a@b",
      "x.org/@sam",
      "https://x.com/?u=@web",
      "src/@web",
      "u=@web",
      "```\n@sam",
      "meet @ noon",
      "@sam\n",
      "@[web]",
    )
  ) is none
}

test "case and accents don't matter, and any word of a name can come first" {
  expect offered("INES") == ["Inês Carvalho"]
  expect offered("nair") == ["Priya Nair"]
  expect offered("alex kim u") == ["Alex Kim (UX)"]
  expect offered("priyanair") == ["Priya Nair"]
}

test "one slip is forgiven, but not two" {
  expect offered(each("pirya", "prya", "priiya", "preya")) == ["Priya Nair"]
  expect offered("pirja").is_empty()
}

test "the next word of a sentence isn't taken for a misspelled surname" {
  expect offered("sam i").is_empty() and offered("web ").is_empty()
}

test "recent contact decides between equal spellings" {
  expect offered("sam") == ["Sam Okafor", "Samira Aziz"]
  expect offered("sam", [:person(:samira), :person(:sam)]) == ["Samira Aziz", "Sam Okafor"]
}

test "recent contact doesn't beat a better spelling" {
  expect offered("hank", [:person(:hana)]) == ["Hank Morrow", "Hana Seo"]
}

test "a bare at sign offers everyone but the writer, with recent contacts first" {
  everyone = offered("", [:group(:web)])
  expect everyone[..2] == ["web", "Alex Kim (Infra)"]
  expect everyone.size == 39 + 21 + 1 and not everyone.has("Nadia Haddad")
}

test "a slip in a surname is forgiven too" { expect offered("carvahlo") == ["Inês Carvalho"] }

test "any one slip in any word of any name is forgiven" {
  for mention in alphabetical {
    for word in plain_spelling(mention.label()).split(' ') {
      for at in 0..word.size {
        (before, letter, after) = (word[..at], word[at..at + 1], word[at + 1..])
        var slips: List<Text> = ["{before}{after}", "{before}q{after}", "{before}q{letter}{after}"]
        if not after.is_empty() { slips.push("{before}{after[..1]}{letter}{after[1..]}") }
        for typed in slips.filter(slip => slip.size >= 4) {
          expect (typed, offered(typed).has(mention.label())) == (typed, true)
        }
      }
    }
  }
}

// Enter picks the first offer, so after "Hi @infra," it mustn't be Alex Kim (Infra).
test "a whole name is offered first, whatever mark follows it and whoever is recent" {
  mark = each("", ".", ",", ":", "!", ")", "\"")
  for mention in alphabetical {
    others = alphabetical.filter(other => other != mention)
    first = offered(mention.label() + mark, others).first() else continue
    expect first == mention.label()
  }
}
