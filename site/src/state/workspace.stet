// The channel that's open, and who would hear the draft there.
import ../directory/channels { Channel }
import ../rules/audience { Audience, Setting }
import ./clock
import ./writing

pub var channel = Channel.launch

pub live roster = @channel.roster()
pub live setting = Setting { roster: @roster, clocks: clock.clocks_at(clock.now) }
pub live audience = Audience(writing.mentions, @setting)

// The draft comes along, so that the writer can compare channels.
pub fn open(chosen: Channel) { @channel = chosen }
