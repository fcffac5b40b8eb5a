// The open channel's messages.
import avatar { Avatar }
import icons { Icon }
import locale
import ../directory/chatter { chatter }
import ../directory/people { Person, writer }
import ../rules/history { Post }
import ../state/clock
import ../state/workspace
import ./message_text { MessageText }
import ./outcomes

pub view Thread() {
  <div
    class="thread"
    role="log"
    aria-label="Messages"
    key={workspace.channel.name}
    follow={workspace.posts.size}
  >
    <hgroup>
      <h3>"Know whom you're about to interrupt."</h3>
      <p>
        "Type "
        <kbd>"@"</kbd>
        " to mention anyone at Larkspur, a made-up company in nine time zones. Nothing you send leaves this browser."
      </p>
    </hgroup>
    for i, (author, text) in chatter(workspace.channel) key i {
      <Message author={author} note={author.role}><p>{text}</p></Message>
    }
    for post in workspace.posts { <Sent post={post}/> }
  </div>
}

view Sent(post: Post) {
  live verb = if clock.is_ahead(post.at) { "Scheduled to notify" } else { "Notified" }

  <Message author={writer} note={locale.date_time(post.at)}>
    <p class="sent"><MessageText cells={post.cells}/></p>
    <footer>
      <small class="receipt">"{@verb} {names(post.notified)}"</small>
      <button
        class="ghost icon small"
        aria-label="Delete message"
        on.click={workspace.delete(post)}
      >
        <Icon name={icons.trash}/>
      </button>
    </footer>
  </Message>
}

view Message(author: Person, note: Str, children: view()) {
  <article>
    <Avatar name={author.full_name} aria-hidden="true"/>
    <div>
      <header><strong>{author.label()}</strong>" "<small>{note}</small></header>
      children()
    </div>
  </article>
}

fn names(people: [Person]) -> Text {
  if people.is_empty() { return "nobody" }
  "{outcomes.people(people.size)}: {people.map(person => person.label()).join(", ")}"
}
