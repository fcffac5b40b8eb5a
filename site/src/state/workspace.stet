// The channel that's open, who would hear the draft there, and what has been sent.
import storage
import widgets/toasts
import ../directory/channels { Channel }
import ../directory/examples { Example }
import ../directory/people { Person }
import ../rules/audience { Audience, Setting }
import ../rules/draft { Draft }
import ../rules/history { History, Newcomer, Post }
import ../rules/message { is_blank }
import ./clock
import ./writing

live last_opened = storage.slot("channel", Channel.launch, area: :session)
pub live channel = @last_opened.value

live saved = storage.slot("history", History {})

pub live posts =
  @saved.value.posts.filter(post => post.channel == @channel).sorted_by(post => post.at)

pub live recent = @saved.value.recent_contacts()
pub live roster = @channel.roster(added: @saved.value.added_to(@channel))
pub live setting = Setting { roster: @roster, clocks: clock.clocks_at(clock.send_time) }
pub live audience = Audience(writing.mentions, @setting)

// The draft comes along, so that the writer can compare channels.
pub fn open(chosen: Channel) { @last_opened.set(chosen) }

pub fn show(example: Example) {
  open(example.channel)
  writing.revise(example.draft())
}

pub fn send() {
  if is_blank(writing.cells) { return }
  post = Post {
    id: Random.below(1 << 48),
    channel: @channel,
    cells: writing.message,
    at: clock.send_time,
    notified: @audience.people(:notified),
  }

  @saved.change(it => it.posts.push(post))
  clock.choose(0)
  writing.revise(Draft {})
}

pub fn start_over() {
  @saved.set(History {})
  clock.choose(0)
  show(:too_loud)
}

pub action delete(post: Post) {
  overlap if running

  @saved.change(it => it.posts.retain(other => other.id != post.id))
  if await toasts.show_with_button("Message deleted", "Undo") {
    @saved.change(it => it.posts.push(post))
  }
}

pub action add_to_channel(person: Person) {
  overlap if running

  newcomer = Newcomer { channel: @channel, person }
  @saved.change(it => it.newcomers.push(newcomer))
  if await toasts.show_with_button("{person.label()} is now in #{@channel.title}", "Undo") {
    @saved.change(it => it.newcomers.retain(other => other != newcomer))
  }
}
