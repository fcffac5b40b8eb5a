import ../directory/channels { Channel }
import ../directory/people { City }
import ./helpers { all_awake, at_night, written }
import ./zones { mentions_in }

fn audience(text: Str, channel: Channel = :launch) -> Audience {
  Audience(mentions_in(written(text)), all_awake(channel))
}

test "someone who's reached in several ways is counted once" {
  heard = audience("[priya] [payments] [checkout] [priya]")
  expect heard.people(:notified) == [:chloe, :priya, :tomas, :mei, :jonas, :alex_ux]
  expect heard.people(:author) == [:nadia]
}

test "the outcomes add up to the company" (mentions: Mentions, channel: Channel) {
  heard = Audience(mentions, all_awake(channel))
  expect Outcome.all.sum(outcome => heard.count(outcome)) == 40
}

test "outsiders aren't notified, whether or not they could read the channel" {
  expect audience("[carmen] [otto]").people(:not_joined) == [:carmen]
  expect audience("[carmen] [otto]").people(:no_access) == [:otto]
  expect audience("[carmen] [otto] [ruth]", :incidents).people(:no_access) == [:otto, :carmen]
  expect audience("[carmen] [otto] [ruth]", :incidents).people(:notified) == [:ruth]
}

test "@channel reaches the members and nobody else" {
  heard = audience("[channel]", :incidents)
  expect heard.count(:notified) == 11 and heard.people(:muted) == [:jonas]
  expect heard.count(:no_access) == 0
}

test "a muted channel stops everything, and a muted group stops only its own mention" {
  expect audience("[yusuf]").outcome(:yusuf) == :muted
  expect audience("[engineering]").outcome(:greta) == :muted
  expect audience("[engineering] [greta]").outcome(:greta) == :notified
  expect audience("[engineering] [infra]").outcome(:greta) == :notified
  expect audience("[engineering] `[greta]`").outcome(:greta) == :muted
  expect audience("[apps]").outcome(:zoe) == :notified
}

test "quiet hours go by each person's own city" {
  var setting = all_awake(:launch)
  setting.clocks.by_city[Int(City.sydney)] = 20 * 60
  expect Audience(mentions_in(written("[payments] [isla]")), setting).people(:quiet) == [:mei]
}

test "a chip for one namesake does nothing to the other" {
  heard = audience("[alex_ux] and “[maria_lisbon]”")
  expect heard.people(:notified) == [:alex_ux] and heard.people(:only_quoted) == [:maria_lisbon]
}

fn by_night(text: Str, choice: Choice) -> Audience {
  Audience(mentions_in(written(text)), at_night(:launch, choice))
}

test "the choice decides what happens to someone who's named in their quiet hours" {
  expect Choice.all.map(choice => by_night("[priya]", choice).outcome(:priya))
    == [:quiet, :later, :woken]
}

test "only a name or @oncall wakes, and only outside quotations and code" {
  heard = by_night("[channel] [payments] [mei] “[priya]” `[oncall]`", :urgent)
  expect heard.people(:woken) == [:mei] and heard.notified_now() == [:hank, :mei, :noah]
  expect heard.outcome(:priya) == :later and heard.outcome(:tomas) == :later
  expect by_night("[oncall] [infra]", :urgent).people(:woken) == [:alex_infra, :tomas]
  expect by_night("[oncall] [infra]", :urgent).people(:later) == [:bola, :greta]
}

test "muting, membership and quotation come before any choice" (choice: Choice) {
  heard = by_night("[yusuf] [oncall] [femi] [ruth] [engineering] “[leo]”", choice)
  expect [Person.yusuf, :greta, :femi, :ruth, :leo].map(person => heard.outcome(person))
    == [:muted, :muted, :not_joined, :no_access, :only_quoted]
}
