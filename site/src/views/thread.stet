// The open channel's messages.
import avatar { Avatar }
import icons { Icon }
import locale
import ../directory/chatter { chatter }
import ../directory/people { Person, writer }
import ../rules/post { Post }
import ../state/clock
import ../state/workspace
import ./message_text { MessageText }
import ./outcomes

pub view Thread() {
  <div
    class="thread"
    role="log"
    aria-label="Messages"
    key={workspace.channel.name}
    follow={workspace.posts.size}
  >
    <hgroup>
      <h3>"Know whom you're about to interrupt."</h3>
      <p>
        "Type "
        <kbd>"@"</kbd>
        " to mention anyone at Larkspur, a made-up company in nine time zones. Nothing you send leaves this browser."
      </p>
    </hgroup>
    for i, (author, text) in chatter(workspace.channel) key i {
      <Message author={author} note={author.role}><p>{text}</p></Message>
    }
    for post in workspace.posts { <Sent post={post}/> }
  </div>
}

view Sent(post: Post) {
  <Message author={writer} note={locale.date_time(post.at)}>
    <p class="sent"><MessageText cells={post.cells}/></p>
    <footer>
      <Receipt post={post}/>
      if post.can_send_now(clock.end_of_minute) {
        <button class="small" on.click={workspace.send_now(post)}>"Send now"</button>
      }
      if not clock.is_ahead(post.at) and not post.waiting_at(clock.end_of_minute).is_empty() {
        <button class="small" on.click={workspace.stop_the_rest(post)}>"Stop the rest"</button>
      }
      <button
        class="ghost icon small"
        aria-label="Delete message"
        on.click={workspace.delete(post)}
      >
        <Icon name={icons.trash}/>
      </button>
    </footer>
  </Message>
}

// A receipt goes by the clock alone. So after the clock is set back it can say "Scheduled" of a
// message that has no Send now, and that's meant.
view Receipt(post: Post) {
  live is_ahead = clock.is_ahead(post.at)
  live verb = if @is_ahead { "Scheduled to notify" } else { "Notified" }
  live waiting = post.waiting_at(clock.end_of_minute)

  <div class="receipts">
    <small class="receipt">"{@verb} {names(post.notified_by(clock.end_of_minute))}"</small>
    if not post.woken.is_empty() {
      <small class="receipt">
        "{if @is_ahead { "Will wake" } else { "Woke" }} {post.woken.size} of them: {labels(post.woken)}"
      </small>
    }
    if not @waiting.is_empty() {
      <small class="receipt">
        "{outcomes.people(@waiting.size)} waiting: "
        {@waiting.map(wait => "{wait.person.label()} until {clock.label(wait.until)}").join(", ")}
      </small>
    }
    if not post.stopped().is_empty() {
      <small class="receipt">"Stopped for {names(post.stopped())}"</small>
    }
  </div>
}

view Message(author: Person, note: Str, children: view()) {
  <article>
    <Avatar name={author.full_name} aria-hidden="true"/>
    <div>
      <header><strong>{author.label()}</strong>" "<small>{note}</small></header>
      children()
    </div>
  </article>
}

fn names(people: [Person]) -> Text {
  if people.is_empty() { return "nobody" }
  "{outcomes.people(people.size)}: {labels(people)}"
}

fn labels(people: [Person]) -> Text { people.map(person => person.label()).join(", ") }
