// The channel that's open, who would hear the draft there, and what has been sent.
import storage
import widgets/toasts
import ../directory/channels { Channel }
import ../directory/examples { Example }
import ../directory/people { Person }
import ../rules/audience { Audience, Setting }
import ../rules/draft { Draft }
import ../rules/history { History, Newcomer, Post }
import ../rules/message { is_blank }
import ../rules/waiting { waits_for }
import ./clock
import ./writing

live last_opened = storage.slot("channel", Channel.launch, area: :session)
pub live channel = @last_opened.value

live saved = storage.slot("history", History())

pub live posts = @saved.value.posts
  .filter(post => post.channel == @channel)
  .sorted_by(post => (post.at, post.written()))

pub live recent = @saved.value.recent_contacts()
pub live roster = @saved.value.roster(@channel)
pub live setting = Setting { roster: @roster, clocks: clock.clocks_at(clock.send_time), choice: writing.choice }
pub live audience = Audience(writing.mentions, @setting)
pub live waits = waits_for(@audience.people(:later), clock.send_day)

// An earlier version of the page could save a scheduled message with an outsider in its receipt.
task mend_receipts {
  now = Clock.now()
  if @saved.value.posts.any(post => post.at > now) { @saved.change(it => it.trim_receipts(now)) }
}

// The draft comes along, so that the writer can compare channels.
pub fn open(chosen: Channel) { @last_opened.set(chosen) }

pub fn show(example: Example) {
  replace_draft(example.channel, example.draft(), "Draft replaced")
}

pub fn clear_draft() { replace_draft(@channel, Draft {}, "Draft cleared") }

// Ctrl+Z brings a draft back too, but a phone has no such key.
action replace_draft(room: Channel, next: Draft, notice: Text) {
  overlap if running

  (old_room, old_draft, was_own) = (@channel, copy writing.draft, writing.has_own_words)
  write_in(room, next)
  if was_own and await toasts.show_with_button(notice, "Undo") { write_in(old_room, old_draft) }
}

fn write_in(room: Channel, draft: Draft) {
  open(room)
  writing.revise(draft)
}

pub fn send() {
  if is_blank(writing.cells) { return }

  // The clock may be hours behind, if a laptop has just woken.
  shown = @audience.people(:notified)
  clock.catch_up()
  if @audience.people(:notified) != shown {
    toasts.show("Not sent yet. Time has passed, so check who hears it now.", kind: :warning)
    return
  }

  (id, room, cells) = (Random.below(1 << 48), @channel, writing.message)
  (now, choice, day) = (clock.now, @setting.choice, clock.send_day)
  @saved.change(it => it.send(id, room, cells, now, choice, day))
  clock.choose(0)
  writing.choose(:dont_notify)
  writing.revise(Draft {})
}

pub fn start_over() {
  @saved.set(History())
  clock.choose(0)
  write_in(Example.too_loud.channel, Example.too_loud.draft())
}

pub action delete(post: Post) {
  overlap if running

  deleted_at = Clock.now()
  @saved.change(it => it.delete(post.id))
  if await toasts.show_with_button("Message deleted", "Undo") {
    @saved.change(it => it.restore(post, deleted_at))
  }
}

pub action add_to_channel(person: Person) {
  overlap if running

  newcomer = Newcomer { channel: @channel, person }
  @saved.change(it => it.add(newcomer))
  if await toasts.show_with_button("{person.label()} is now in #{@channel.title}", "Undo") {
    now = Clock.now()
    @saved.change(it => it.remove(newcomer, now))
  }
}
