// The three rules that must always hold, tried on any run of the writer's steps. The clock moves a
// half hour at a time, and whoever appears in a receipt as notified is checked there and then.
import ./helpers { at_hour, day_from, written }

type Step = pass(u8) | stop | resume | delete | restore | add | remove | send_now
type Steps = List<Step> where it.size <= 12

const marcus = Newcomer { channel: :incidents, person: :marcus }

// Everyone whom the message calls. Jonas has muted the channel, and Marcus has to be added.
const called: List<Person> = [:alex_infra, :bola, :greta, :hank, :yusuf, :priya, :tomas, :marcus]
const cells = written("[oncall] [infra] [priya] [jonas] [marcus] “[greta]”")

data Run {
  history: History,
  choice: Choice,
  planned_at: Moment,  // The time of sending that the writer first chose.
  now: Moment,
  deleted: Deleted? = none,
  heard: List<Person> = [],
  is_stopped: Bool = false,
  has_marcus_left: Bool = false,
}

fn Run.take_step(edit self, step: Step) {
  match step {
    :pass(half_hours) => for _ in 0..half_hours % 32 {
      @now += 30m
      @check()
    }
    :stop if @deleted is none => {
      @history.stop(1, @now)
      @is_stopped = true
    }
    :resume if @deleted is none => {
      @history.resume(1, day_from(@now))
      @is_stopped = false
    }
    :delete if @deleted is none => @deleted = @history.delete(1, @now)
    :restore => if @deleted.take() is some(deleted) { @history.restore(deleted, day_from(@now)) }
    :add => @history.add(marcus)
    :remove => {
      @history.remove(marcus, @now)
      @has_marcus_left = true
    }
    :send_now => expect @history.send_now(1, day_from(@now)) fails _
    else => {}
  }

  @check()
}

fn is_quiet(person: Person, moment: Moment) -> Bool {
  person.quiet_hours.has(moment.seconds().floor_div(60).floor_mod(24 * 60))
}

fn Run.check(edit self) {
  post = copy @history.posts.first() else return
  heard = post.notified_by(@now)
  expect Set.of(heard).size == heard.size and @heard.all(person => heard.has(person))
  for person in Person.all {
    is_due = called.has(person) and not @is_stopped and not (person == :marcus and @has_marcus_left)
    was_quiet = is_quiet(person, @planned_at)
    is_woken = was_quiet and @choice == :urgent and person is not :bola | :greta
    is_listed = not was_quiet or @choice != :dont_notify
    may_hear = is_due and is_listed and (is_woken or not is_quiet(person, @now))
    expect (person, heard.has(person)) == (person, @heard.has(person) or may_hear)
  }

  @heard = heard
}

fn Run.play(edit self, steps: [Step]) {
  @check()
  for step in steps + [Step.restore, Step.resume, Step.pass(31)] { @take_step(step) }
  expect @history.posts[0].waiting_at(@now).is_empty()
}

test "each person hears once, as soon as the rules allow, whatever is stopped or undone" (
  choice: Choice,
  half_hour: u8,
  steps: Steps,
) {
  now = Moment.epoch() + 30m * Int(half_hour)
  var run = Run { history: History(), choice, planned_at: now, now }
  run.history.add(marcus)
  run.history.send(1, :incidents, cells, now, choice, day_from(now), called)
  run.play(steps)
}

test "after Send now at any hour, each person hears once, as soon as the rules allow" (
  choice: Choice,
  half_hour: u8,
  ahead: u8,
  has_marcus_left: Bool,
  steps: Steps,
) {
  now = Moment.epoch() + 30m * Int(half_hour)
  planned_at = now + 30m * (1 + Int(ahead) % 47)
  var run = Run { history: History(), choice, planned_at, now, has_marcus_left }
  run.history.add(marcus)
  run.history.send(1, :incidents, cells, now, choice, day_from(planned_at), called)
  if has_marcus_left {
    run.history.remove(marcus, now)
    run.history.add(marcus)
  }

  run.history.send_now(1, day_from(now))
  run.play(steps + [Step.pass(31)])
}

// Every city keeps UTC. Greta is quiet from 19:00 to 08:00, Bola from 21:00 to 07:00, Priya from
// 22:00 to 07:00, and Hank never.
fn scheduled(hour: Int, choice: Choice) -> History {
  var history = History()
  history.send(
    1,
    :incidents,
    written("[infra] [priya]"),
    at_hour(0),
    choice,
    day_from(at_hour(hour)),
    called,
  )
  history
}

fn waiting(post: Post) -> List<(Person, Moment)> { post.waits.map(it => (it.person, it.until)) }

test "Send now notifies those who were to be woken or to wait, and wakes nobody who's up" {
  var history = scheduled(23, :urgent)
  before = copy history.posts[0]
  expect before.woken == [:priya] and before.waits.size == 3
  history.send_now(1, day_from(at_hour(12)))
  notified: List<Person> = [:alex_infra, :bola, :greta, :hank, :priya]
  expect history.posts
    == [Post { ..before, at: at_hour(12), notified, woken: [], waits: [], is_sent_early: true }]
}

test "whoever is quiet at Send now waits, if the writer didn't agree to wake them" {
  var history = scheduled(12, each(Choice.dont_notify, Choice.notify_later, Choice.urgent))
  history.send_now(1, day_from(at_hour(3)))
  post = history.posts[0]
  expect post.notified == [:hank] and post.woken.is_empty()
  expect waiting(post)
    == [(:bola, at_hour(7)), (:priya, at_hour(7)), (:alex_infra, at_hour(8)), (:greta, at_hour(8))]
}

test "Send now keeps a yes to waking, and makes a wait for tomorrow one for today" {
  var history = scheduled(23, :urgent)
  history.send_now(1, day_from(at_hour(3)))
  post = history.posts[0]
  expect post.notified == [:hank, :priya] and post.woken == [:priya]
  expect waiting(post) == [(:bola, at_hour(7)), (:alex_infra, at_hour(8)), (:greta, at_hour(8))]
}

test "Send now doesn't add someone who was left out for their quiet hours, though they're up" {
  var history = scheduled(21, :dont_notify)
  history.send_now(1, day_from(at_hour(12)))
  expect history.posts[0].notified_by(at_hour(48)) == [:alex_infra, :hank, :priya]
}

test "Send now is refused from the message's own moment, or once it's been sent or deleted" {
  var history = scheduled(12, :dont_notify)
  expect history.send_now(1, day_from(at_hour(12))) fails Unsendable.gone_out
  history.send_now(1, day_from(at_hour(12) - 1ms))
  expect history.send_now(1, day_from(at_hour(12) - 1ms)) fails Unsendable.gone_out
  _ = history.delete(1, at_hour(12))
  expect history.send_now(1, day_from(at_hour(12))) fails Unsendable.deleted
}

test "a clock that's set back doesn't let Send now repeat a message that was sent at once" {
  var history = History()
  history.send(1, :incidents, cells, at_hour(12), :dont_notify, day_from(at_hour(12)), [])
  expect history.send_now(1, day_from(at_hour(11))) fails Unsendable.gone_out
}

test "a clock that's set back doesn't let Send now notify someone who was stopped" {
  var history = scheduled(20, :notify_later)
  history.stop(1, at_hour(20))
  history.send_now(1, day_from(at_hour(12)))
  expect history.posts[0].stopped() == [:greta]
  expect history.posts[0].notified_by(at_hour(48)) == [:alex_infra, :bola, :hank, :priya]
}
