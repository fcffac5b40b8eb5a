// The channel that's open, who would hear the draft there, and what has been sent.
import storage
import widgets/dialog
import widgets/toasts
import ../directory/channels { Channel }
import ../directory/examples { Example }
import ../directory/people { Person }
import ../rules/audience { Audience, Choice, Setting }
import ../rules/contacts { recent_contacts }
import ../rules/draft { Draft }
import ../rules/history { History, Newcomer, time_of_writing }
import ../rules/message { Cell, is_blank }
import ../rules/post { Post }
import ../rules/quiet_hours { clock_text }
import ../rules/waiting { waits_for }
import ./clock
import ./writing

live last_opened = storage.slot("channel", Channel.launch, area: :session)
pub live channel = @last_opened.value

live saved = storage.slot("history", History())

pub live posts = @saved.value.posts
  .filter(post => post.channel == @channel)
  .sorted_by(post => (post.at, time_of_writing(post)))

pub live recent = recent_contacts(@saved.value.posts)
pub live roster = @saved.value.roster(@channel)

pub live setting = Setting {
  roster: @roster,
  clocks: clock.clocks_at(clock.send_time),
  choice: writing.choice,
}

pub live audience = Audience(writing.mentions, @setting)
pub live waits = waits_for(@audience.people(:later), clock.send_day)

task mend_older_saves {
  now = clock.now
  if @saved.value.may_need_mending(now) { @saved.change(it => it.mend_receipts(now)) }
}

// The draft comes along, so that the writer can compare channels.
pub fn open(chosen: Channel) { @last_opened.set(chosen) }

pub fn show(example: Example) {
  replace_draft(example.channel, example.draft(), example.choice, "Draft replaced")
}

pub fn clear_draft() {
  replace_draft(@channel, Draft {}, :dont_notify, "Draft cleared")
}

// Ctrl+Z brings a draft back too, but a phone has no such key.
action replace_draft(room: Channel, next: Draft, choice: Choice, notice: Text) {
  overlap if running

  (old_room, old_draft, old_choice) = (@channel, copy writing.draft, writing.choice)
  was_own = writing.has_own_words or writing.has_own_choice
  write_in(room, next, choice)
  if was_own and await toasts.show_with_button(notice, "Undo") {
    write_in(old_room, old_draft, old_choice)
  }
}

fn write_in(room: Channel, draft: Draft, choice: Choice) {
  open(room)
  writing.begin(draft, chosen: choice)
}

// What the writer takes Send to mean, from what she's shown.
data Forecast {
  channel: Channel,
  cells: List<Cell>,
  notified: List<Person>,
  woken: List<Person>,
  later: List<Person>,
}

live forecast = Forecast {
  channel: @channel,
  cells: writing.message,
  notified: @audience.people(:notified),
  woken: @audience.people(:woken),
  later: @audience.people(:later),
}

pub action send() {
  skip if running

  if is_blank(writing.cells) { return }
  shown = copy @forecast
  if not still_holds(shown) { return }
  if not shown.woken.is_empty() {
    question = "Wake {shown.woken.size.with_noun("person", "people")}?"
    if not await dialog.confirm(
      question,
      detail: local_times(shown.woken),
      accept: "Wake and send",
      is_destructive: true,
    ) {
      return
    }

    if not still_holds(shown) { return }
  }

  dispatch(shown.woken)
}

// The clock may be hours behind, if a laptop has just woken. And while she's being asked, an Undo
// can change the draft, or another tab the channel's members.
fn still_holds(shown: Forecast) -> Bool {
  @saved.read_again()
  cause = if @forecast == shown { "Time has passed" } else { "Something has changed" }
  clock.catch_up()
  if @forecast == shown { return true }
  toasts.show("Not sent yet. {cause}, so check who hears it now.", kind: :warning)
  false
}

fn local_times(people: [Person]) -> Text {
  each_one = people.map(
    it => "{it.label()} ({clock_text(@setting.clocks.local_time(it))} in {it.city.title})"
  )
  "Sending {clock.when} wakes {each_one.join(", ")}."
}

pub fn dispatch(agreed: [Person]) {
  (id, room, cells) = (Random.below(1 << 48), @channel, writing.message)
  (now, choice, day) = (clock.now, @setting.choice, clock.send_day)
  @saved.change(it => it.send(id, room, cells, now, choice, day, agreed))
  clock.choose(0)
  writing.begin(Draft {})
}

pub fn start_over() {
  @saved.set(History())
  clock.choose(0)
  write_in(Example.too_loud.channel, Example.too_loud.draft(), Example.too_loud.choice)
}

pub fn send_now(post: Post) {
  (id, day) = (post.id, clock.day_from(clock.read()))
  @saved.change(it => it.send_now(id, day)) catch refusal {
    notice = match refusal {
      :gone_out => "That message has already gone out."
      :deleted => "That message has been deleted."
    }

    toasts.show(notice, kind: :warning)
  }
}

pub action stop_the_rest(post: Post) {
  overlap if running

  (id, now) = (post.id, clock.read())
  count = post.waiting_at(now).size
  if count == 0 {
    toasts.show("Too late to stop. Everyone has been notified.", kind: :warning)
    return
  }

  @saved.change(it => it.stop(id, now))
  if await toasts.show_with_button(
    "{count.with_noun("person", "people")} won't be notified",
    "Undo",
  ) {
    // If she has deleted the message meanwhile, this takes effect when she brings it back.
    await until @saved.value.posts.any(it => it.id == id)
    day = clock.day_from(clock.read())
    @saved.change(it => it.resume(id, day))
  }
}

pub action delete(post: Post) {
  overlap if running

  now = clock.read()
  deleted = @saved.change(it => it.delete(post.id, now)) else return
  if await toasts.show_with_button("Message deleted", "Undo") {
    day = clock.day_from(clock.read())
    @saved.change(it => it.restore(deleted, day))
  }
}

pub action add_to_channel(person: Person) {
  overlap if running

  newcomer = Newcomer { channel: @channel, person }
  @saved.change(it => it.add(newcomer))
  if await toasts.show_with_button("{person.label()} is now in #{@channel.title}", "Undo") {
    now = clock.read()
    @saved.change(it => it.remove(newcomer, now))
  }
}
