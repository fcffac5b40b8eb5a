// What's offered after an at sign, and in what order.
import text_search { fold }
import ../directory/people { writer }
import ./draft { Draft }
import ./field_text { text_of }
import ./links { is_in_link }
import ./mention { Mention, all_mentions }
import ./message { Cell, cell_at, is_in_word, last_in_word, letters }
import ./zones { Zone }

pub const longest_name = all_mentions.map(mention => mention.label().char_count()).max() else 0

// A shorter word is one slip away from too many names.
const shortest_misspelling = 4

// What has been typed between an at sign, which is at `start`, and the caret.
pub data Query { start: Size, text: Text }

// An at sign in an email address or a link begins nothing.
pub fn may_begin_name(cells: [Cell], at: Size) -> Bool {
  cells[at].is_letter('@') and not is_in_word(cells, at - 1) and not is_in_link(cells, at)
}

// A slash makes a path, as in "src/@web", unless it comes after a chip. So does an equals sign, as
// in "a?u=@web".
pub fn is_in_path(cells: [Cell], at: Size) -> Bool {
  previous = cell_at(cells, at - 1)
  previous.is_letter('=') or (previous.is_letter('/') and cell_at(cells, at - 2) is not :chip(_))
}

pub fn query_in(draft: Draft, zones: [Zone]) -> Query? {
  if draft.start < draft.end { return none }
  before = draft.cells[..draft.end]
  start = try before.find_last_where(cell => cell is :letter('@' | '\n') | :chip(_))
  if not may_begin_name(before, start) or is_in_path(before, start) or zones[start] == :code {
    return none
  }

  text = text_of(before[start + 1..])
  if text.starts_with(" ") or text.char_count() > longest_name { return none }
  Query { start, text }
}

// How well a name fits what was typed, from best to worst.
pub type Fit = exact | word_start | inside | misspelled

pub fn fit_of(typed: Str, mention: Mention) -> Fit? {
  (query, name) = (plain_spelling(typed), plain_spelling(mention.label()))
  if fit_as_spelled(query, name) is some(fit) { return fit }
  last_word = query.cut_last(' ').1 else query
  if last_word.size < shortest_misspelling { return none }
  for at in 0..name.size {
    if (at == 0 or name[at - 1] == ' ') and nearly_begins(name.bytes[at..], query) {
      // The comma in "@infra," doesn't make it a worse spelling.
      return fit_as_spelled(without_last_marks(query), name) else Fit.misspelled
    }
  }

  none
}

fn fit_as_spelled(query: Str, name: Str) -> Fit? {
  if query == name { return :exact }
  if " {name}".contains(" {query}") { return :word_start }
  is_inside = query.size > 1 and not query.has(' ') and name.replace(" ", "").contains(query)
  if is_inside { :inside } else { none }
}

fn without_last_marks(text: Str) -> Text {
  cells = letters(text)
  last = last_in_word(cells) else return text
  text_of(cells[..last + 1])
}

fn plain_spelling(text: Str) -> Text { fold(text).replace("(", "").replace(")", "") }

// Allows one letter that's wrong, missing, extra or swapped with the next.
fn nearly_begins(name: [u8], query: [u8]) -> Bool {
  var at = 0
  while at < min(name.size, query.size) and name[at] == query[at] { at += 1 }
  (wanted, typed) = (name[at..], query[at..])
  if typed.size <= 1 or wanted.starts_with(typed[1..]) { return true }
  if wanted.size < 2 { return false }
  is_swap = wanted[0] == typed[1] and wanted[1] == typed[0] and wanted[2..].starts_with(typed[2..])
  is_swap or wanted[1..].starts_with(typed[1..]) or wanted[1..].starts_with(typed)
}

// `recency` is a place in the list of recent contacts, or that list's size for a stranger.
pub data Offer { mention: Mention, fit: Fit, recency: Size }

// `recent` has the latest contact first.
pub fn offers_for(typed: Str, recent: [Mention]) -> List<Offer> {
  // A better spelling always wins, and recent contact decides between equal ones.
  claim every at in 1..result.size {
    (Int(result[at - 1].fit), result[at - 1].recency) <= (Int(result[at].fit), result[at].recency)
  }

  var offers = List<Offer>()
  for mention in alphabetical {
    fit = fit_of(typed, mention) else continue
    offers.push(Offer { mention, fit, recency: recent.find(mention) else recent.size })
  }

  offers.sort_by(offer => (Int(offer.fit), offer.recency))
  offers
}

const alphabetical = all_mentions
  .filter(mention => mention != :person(writer))
  .sorted_by(mention => fold(mention.label()))
