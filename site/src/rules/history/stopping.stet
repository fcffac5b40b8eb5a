// Stopping a message or deleting it, and undoing either.
part of history

// Stops all who are still waiting for a message.
pub fn History.stop(edit self, id: Int, now: Moment) {
  claim if old @receipts_hold(now) { @receipts_hold(now) }
  claim identical(self, History { ..old self, posts: @posts }) and @posts.size == old @posts.size
  claim every i, before in old @posts {
    @posts[i]
      == if before.id == id {
        Post { ..before, waits: before.waits.map(it => it.stopped(now)) }
      } else {
        before
      }
  }

  for edit post in @posts {
    if post.id == id { post.waits = post.waits.map(it => it.stopped(now)) }
  }
}

// Undoes a stop, at the start of `day`.
pub fn History.resume(edit self, id: Int, day: Day) {
  claim every now: Moment {
    if old @receipts_hold(now) { @receipts_hold(now) }
  }

  claim identical(self, History { ..old self, posts: @posts }) and @posts.size == old @posts.size
  claim every i, before in old @posts {
    @posts[i]
      == if before.id == id {
        Post { ..before, waits: unstopped(before.waits, day) }
      } else {
        before
      }
  }

  for edit post in @posts {
    if post.id == id { post.waits = unstopped(post.waits, day) }
  }
}

fn unstopped(waits: [Wait], day: Day) -> List<Wait> {
  waits.map(wait => if wait.is_stopped { wait.resumed(day) } else { wait })
}

// What it takes to bring a message back.
pub data Deleted { post: Post, at: Moment, bookmark: Bookmark }

pub fn History.delete(edit self, id: Int, at: Moment) -> Deleted? {
  claim every now: Moment {
    if old @receipts_hold(now) { @receipts_hold(now) }
  }

  claim identical(self, History { ..old self, posts: (old @posts).filter(post => post.id != id) })
  claim (result is none) == every post in old @posts { post.id != id }
  claim if result is some(deleted) {
    (old @posts).has(deleted.post)
      and deleted.post.id == id
      and deleted.at == at
      and deleted.bookmark == @bookmark()
  }

  found = copy @posts.first_where(post => post.id == id)
  @posts.retain(post => post.id != id)
  Deleted { post: try found, at, bookmark: @bookmark() }
}

// Brings a message back at the start of `day`. It may have lost a reader since it was deleted, and
// it has notified nobody meanwhile.
pub fn History.restore(edit self, deleted: Deleted, day: Day) {
  spec kept = old @trimmed(deleted.post, deleted.at, deleted.bookmark)

  claim every now: Moment {
    if now >= deleted.at and old @receipts_hold(now) { @receipts_hold(now) }
  }

  claim @is_trimmed(kept, deleted.post, deleted.at, deleted.bookmark)
  claim @posts.last() == Post { ..kept, waits: undeleted(kept.waits, deleted.at, day) }
  claim @posts.size == old @posts.size + 1 and (old @posts).is_prefix_of(@posts)
  claim @newcomers == old @newcomers and @departures == old @departures

  var post = @trimmed(deleted.post, deleted.at, deleted.bookmark)
  post.waits = undeleted(post.waits, deleted.at, day)
  @posts.push(post)
}

fn undeleted(waits: [Wait], deleted_at: Moment, day: Day) -> List<Wait> {
  waits.map(wait => if wait.is_pending(deleted_at) { wait.resumed(day) } else { wait })
}
