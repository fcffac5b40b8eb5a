// Names that were typed or pasted after an at sign, and not picked from the list. One counts as
// soon as it's whole, but it stays text in the draft for as long as the writer may be typing on.
import text_search { fold }
import unicode
import ./completion { is_in_path, may_begin_name }
import ./draft { Draft, Span }
import ./field_text { text_of }
import ./links { follows_scheme, is_in_link }
import ./mention { Mention, all_mentions }
import ./message { Cell, cell_at, is_in_word }
import ./silence { is_at }
import ./zones { zones_of }

// `matches` has everyone whom the name could mean. It's whole unless it's only a first name, or
// may be part of a path.
pub data TypedName { start: Size, end: Size, matches: List<Mention>, is_whole: Bool }

// The mention that a name counts as. It's never a guess, so the name has to be whole, and to have
// just one owner.
pub fn TypedName.mention(self) -> Mention? {
  if @is_whole and @matches is [only] { only } else { none }
}

pub fn TypedName.span(self) -> Span { Span { start: @start, end: @end } }

const whole_names = index_by(mention => match mention {
  :person(person) if person.has_namesake() => [Text(person.full_name), mention.label()]
  else => [mention.label()]
})

const first_names = index_by(mention => [Text(mention.label().cut(' ').0)])

// Pasted text may have each accent as a character of its own.
const longest_spelling =
  all_mentions.map(mention => unicode.nfd(mention.label()).char_count()).max() else 0

fn index_by(names_of: fn(Mention) -> List<Text>) -> Map<Text, List<Mention>> {
  var index = Map<Text, List<Mention>>()
  for mention in all_mentions {
    for name in names_of(mention) { index.get_or_insert(fold(name), []).push(mention) }
  }

  index
}

pub fn typed_names(cells: [Cell]) -> List<TypedName> {
  // Every name begins at an at sign that's in no code and no link.
  claim every name in result {
    is_at(cells, name.start, '@')
      and zones_of(cells)[name.start] != :code
      and not follows_scheme(cells, name.start)
  }

  // None is taken from an email address.
  claim every name in result {
    if is_in_word(cells, name.start - 1) {
      any earlier in result { earlier.end == name.start and earlier.mention() is not none }
    }
  }

  // Outside code, none is missed at the start, after a space, or after a chip and a slash.
  claim every at in 0..cells.size {
    if stands_free(cells, at)
        and zones_of(cells)[at] != :code
        and name_at(cells, at) is some(name) {
      result.has(name)
    }
  }

  var names = List<TypedName>()
  for at, zone in zones_of(cells) {
    if zone == :code or not cells[at].is_letter('@') { continue }
    if name_after(names.last(), cells, at) is some(name) { names.push(name) }
  }

  names
}

pub spec fn stands_free(cells: [Cell], at: Size) -> Bool {
  is_at(cells, at, '@')
    and (cell_at(cells, at - 1).is_space()
      or (is_at(cells, at - 1, '/') and cell_at(cells, at - 2) is :chip(_)))
}

// The name that an at sign begins, given the one before it.
fn name_after(previous: read TypedName?, cells: [Cell], at: Size) -> TypedName? {
  require cell_at(cells, at).is_letter('@')
  claim if result is some(name) { name.start == at and not follows_scheme(cells, at) }
  claim if result is not none and is_in_word(cells, at - 1) {
    previous is some(last) and last.end == at and last.mention() is not none
  }

  claim if stands_free(cells, at) { result == name_at(cells, at) }

  // A name can follow another as it can a chip, either at once or after a slash.
  if previous is some(last) and not is_in_link(cells, at) {
    is_joined = last.end == at and last.mention() is not none
    is_listed = last.end == at - 1 and cells[at - 1].is_letter('/') and not last.matches.is_empty()
    if is_joined or is_listed { return name_at(cells, at) }
  }

  if not may_begin_name(cells, at) { return none }
  name = try name_at(cells, at)
  if not is_in_path(cells, at) { return name }

  // "w/@web" looks just like "src/@web", so the page asks about both.
  if name.matches.is_empty() { none } else { TypedName { ..name, is_whole: false } }
}

// Finds the longest whole name after the at sign, or else takes the first word.
pub fn name_at(cells: [Cell], start: Size) -> TypedName? {
  claim if result is some(name) { name.start == start and start < name.end <= cells.size }

  if not is_in_word(cells, start + 1) { return none }
  var found: TypedName? = none
  for end in start + 2..=min(cells.size, start + 1 + longest_spelling) {
    if not ends_name(cells, end) { continue }
    name = fold(text_of(cells[start + 1..end]))
    if whole_names.get(name) is some(matches) {
      found = TypedName { start, end, matches, is_whole: true }
    } else if found is none {
      found = TypedName { start, end, matches: first_names.get(name) else [], is_whole: false }
    }
  }

  found
}

// In "@web-team", "@web.dev" and "@web_team" the word goes on, so none of them is @web.
fn ends_name(cells: [Cell], at: Size) -> Bool { not is_in_word(cells, past_joint(cells, at)) }

// Steps over what could join two words: any underscores, and one hyphen, full stop or slash.
fn past_joint(cells: [Cell], start: Size) -> Int {
  var at: Int = start
  while cell_at(cells, at).is_letter('_') { at += 1 }
  if cell_at(cells, at) is :letter('-' | '\u{2010}' | '\u{2011}' | '.' | '/') { at += 1 }
  while cell_at(cells, at).is_letter('_') { at += 1 }
  at
}

// The message as it would be sent, with a chip for each of `names` that counts.
pub fn with_chips(cells: [Cell], names: [TypedName]) -> List<Cell> {
  // No whole name with one owner is left out, and no other name is guessed at.
  claim every name in names {
    if name.is_whole and name.matches.size == 1 { result.has(:chip(name.matches[0])) }
  }

  claim every mention: Mention {
    if result.has(:chip(mention)) and not cells.has(:chip(mention)) {
      any name in names {
        name.is_whole and name.matches.size == 1 and name.matches[0] == mention
      }
    }
  }

  var message = List<Cell>(), from: Size = 0
  for done, name in names {
    invariant every earlier in names[..done] {
      if earlier.mention() is some(counted) { message.has(:chip(counted)) }
    }

    mention = name.mention() else continue
    message += cells[from..name.start] + [Cell.chip(mention)]
    from = name.end
  }

  message + cells[from..]
}

// Makes a chip in the draft of each name that the writer has typed past, between `since` and the
// caret.
pub fn with_finished_names(draft: Draft, since: Size) -> Draft {
  var finished = draft
  for name in reverse typed_names(draft.cells) {
    // It takes one more letter to tell whether a full stop ends the name.
    decided_at = past_joint(draft.cells, name.end)
    if since <= decided_at < draft.end and name.mention() is some(mention) {
      finished = finished.with_chip(mention, name.span())
    }
  }

  finished
}
