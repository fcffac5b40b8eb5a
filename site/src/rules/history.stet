// What the writer has done at Larkspur, which is all that the page saves apart from her draft.
import json { Json }
import ../directory/channels { Channel, Roster }
import ../directory/people { Person }
import ./audience { Audience, Choice, Setting }
import ./message { Cell }
import ./post { Post }
import ./waiting { Day, Wait, waits_for }
import ./zones { mentions_in }

part history/members, history/older_saves, history/sending, history/stopping

// Only the functions in this file and its parts can change a history, and each keeps
// `receipts_hold` true.
pub type History {
  pub readonly posts: List<Post> = [],
  newcomers: List<Newcomer> = [],
  departures: List<Newcomer> = [],  // Each adding that was undone. `Bookmark` says why.
}

pub History is Json

// Everyone whom a message is to notify after `now` is a member of its channel.
pub spec fn History.receipts_hold(self, now: Moment) -> Bool {
  every post in @posts {
    (post.at <= now or every person in post.notified { @has_member(post.channel, person) })
      and every wait in post.waits {
        wait.has_notified(now) or @has_member(post.channel, wait.person)
      }
  }
}

pub fn History.new() -> History {
  claim result.posts.is_empty()

  History {}
}
