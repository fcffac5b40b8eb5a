// The three rules that must always hold, tried on any run of the writer's steps. The clock moves a
// half hour at a time, and whoever appears in a receipt as notified is checked there and then.
import ./helpers { day_from, written }

type Step = pass(u8) | stop | resume | delete | restore | add | remove
type Steps = List<Step> where it.size <= 12

const marcus = Newcomer { channel: :incidents, person: :marcus }

// Everyone whom the message calls. Jonas has muted the channel, and Marcus has to be added.
const called: List<Person> = [:alex_infra, :bola, :greta, :hank, :yusuf, :priya, :tomas, :marcus]
const cells = written("[oncall] [infra] [priya] [jonas] [marcus] “[greta]”")

data Run {
  history: History,
  choice: Choice,
  sent_at: Moment,
  now: Moment,
  deleted: Deleted? = none,
  heard: List<Person> = [],
  is_stopped: Bool = false,
  has_marcus_left: Bool = false,
}

fn Run.take_step(edit self, step: Step) {
  match step {
    :pass(half_hours) => for _ in 0..half_hours % 32 {
      @now += 30m
      @check()
    }
    :stop if @deleted is none => {
      @history.stop(1, @now)
      @is_stopped = true
    }
    :resume if @deleted is none => {
      @history.resume(1, day_from(@now))
      @is_stopped = false
    }
    :delete if @deleted is none => @deleted = @history.delete(1, @now)
    :restore => if @deleted.take() is some(deleted) { @history.restore(deleted, day_from(@now)) }
    :add => @history.add(marcus)
    :remove => {
      @history.remove(marcus, @now)
      @has_marcus_left = true
    }
    else => {}
  }

  @check()
}

fn Run.check(edit self) {
  post = copy @history.posts.first() else return
  heard = post.notified_by(@now)
  expect Set.of(heard).size == heard.size and @heard.all(person => heard.has(person))
  minute = @now.seconds().floor_div(60).floor_mod(24 * 60)
  for person in Person.all {
    is_due = called.has(person) and not @is_stopped and not (person == :marcus and @has_marcus_left)
    is_woken = @choice == :urgent and person is not :bola | :greta
    is_in_time = @now == @sent_at or @choice != :dont_notify
    may_hear = is_due and is_in_time and (is_woken or not person.quiet_hours.has(minute))
    expect (person, heard.has(person)) == (person, @heard.has(person) or may_hear)
  }

  @heard = heard
}

test "each hears once, at the first moment that the rules allow, whatever is stopped or undone" (
  choice: Choice,
  half_hour: u8,
  steps: Steps,
) {
  now = Moment.epoch() + 30m * Int(half_hour)
  var run = Run { history: History(), choice, sent_at: now, now }
  run.history.add(marcus)
  run.history.send(1, :incidents, cells, now, choice, day_from(now), called)
  run.check()
  for step in steps + [Step.restore, Step.resume, Step.pass(31)] { run.take_step(step) }
  expect run.history.posts[0].waiting_at(run.now).is_empty()
}
