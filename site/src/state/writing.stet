// The draft, and its history for Undo.
import router
import storage
import extra/undo
import widgets/toasts
import ../directory/examples { Example }
import ../rules/audience { Choice }
import ../rules/completion { query_in }
import ../rules/draft { Draft, Edit, edit_between }
import ../rules/mention { Mention }
import ../rules/message { is_blank }
import ../rules/outgoing { Outgoing }
import ../rules/picking { with_offer_picked, with_window_clicked }
import ../rules/typed_names { with_finished_names }

pub const field_id: Literal = "message"

const example_drafts = Example.all.map(example => example.draft().cells)

// A step for Undo. `edition` counts how often the whole draft has been replaced.
data Version { draft: Draft, choice: Choice, edition: Int }

live saved = storage.slot("draft", Example.too_loud.draft().cells, area: :session)
live saved_choice = storage.slot("choice", Choice.dont_notify, area: :session)

pub live choice = @saved_choice.value
pub var draft = Draft(@saved.value)
var edition = 0
var history = undo.History<Version>.new(max_steps: 200)
live version = Version { draft: @draft, choice: @choice, edition: @edition }

// Where the caret was left by the last letter of a word that's still being typed.
var word_end: Size? = none

// What's in the field, where a name that counts may still be text.
pub live cells = @draft.cells

live outgoing = Outgoing(@cells)
pub live names = @outgoing.names
pub live zones = @outgoing.draft_zones()
pub live message = @outgoing.message
pub live mentions = @outgoing.mentions()

pub live query = query_in(@draft, @zones)

// A pick takes the place of the name at the caret, so this leaves that one out.
pub live mentions_besides_query =
  Outgoing.with_names(@cells, @names.filter(name => @query?.start != name.start)).mentions()

pub live has_own_words = not is_blank(@cells) and not example_drafts.has(@cells)

// Whether it isn't the choice that the draft came with.
pub live has_own_choice =
  @choice != (example_drafts.find(@cells).map(at => Example.all[at].choice) else :dont_notify)

// The draft is saved only for as long as its tab is open.
task guard_draft {
  run while @has_own_words

  await router.ask_before_leaving("Leave without sending your draft?")
}

task save_draft {
  restart on @cells

  @saved.set(@cells)
}

// Takes in an edit that was made in the field. A word that's typed is one step for Undo.
pub fn follow_input(text: Str, old_caret: Size, caret: Size) {
  change = edit_between(@cells, text, old_caret, caret)
  if change.start == change.end and change.inserted.is_empty() { return }
  is_keystroke = change.start == change.end and change.inserted.size == 1
  if not (is_keystroke and @word_end == change.start) { @history.record(@version) }
  @draft = with_finished_names(@draft.after(change), change.start)
  @word_end = if is_keystroke and not change.inserted[0].is_space() { @draft.end } else { none }
}

pub fn follow_selection(from: Size, to: Size, stepped_from: Size?) {
  @draft = @draft.selecting(from, to, stepped_from)
}

pub fn choose(chosen: Choice) { @saved_choice.set(chosen) }

pub fn pick_offer(mention: Mention) { revise(with_offer_picked(@draft, mention)) }

pub fn add_mention(mention: Mention) {
  if with_window_clicked(@draft, mention) is some(next) { return revise(next) }
  reason = "A mention there would change who else hears this, so move the caret and try again."
  toasts.show("@{mention.label()} wasn't added. {reason}", kind: :warning)
  Window.focus(field_id)
}

// Makes a change as one step for Undo, and returns the writer to the field.
pub fn revise(next: Draft) {
  @history.record(@version)
  (@draft, @word_end) = (next, none)
  Window.focus(field_id)
}

// Puts another draft in this one's place, choice and all.
pub fn begin(next: Draft, chosen: Choice = :dont_notify) {
  revise(next)
  choose(chosen)
  @edition += 1
}

pub fn step_back() {
  var stepped = copy @version
  @history.undo(edit stepped)
  return_to(stepped)
}

pub fn step_forward() {
  var stepped = copy @version
  @history.redo(edit stepped)
  return_to(stepped)
}

// Undoing a slip of the keys mustn't make a draft Urgent again, or stop it from being so.
fn return_to(other: Version) {
  if other.edition != @edition { choose(other.choice) }
  (@draft, @edition, @word_end) = (other.draft, other.edition, none)
}
