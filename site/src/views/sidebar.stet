import avatar { Avatar }
import icons { Icon }
import widgets/dialog
import widgets/tabs
import ../directory/channels { Channel }
import ../directory/examples { Example }
import ../directory/people { writer }
import ../state/workspace

pub view Sidebar(on.browse) {
  <div class="sidebar dark">
    <h1><span class="logo"><Icon name={icons.at_sign}/></span>"Mentions and Who Hears"</h1>
    <section>
      <h2>"Larkspur's channels"</h2>
      <tabs.Tabs
        id="channels"
        class="channels"
        aria-label="Channels"
        items={Channel.all}
        selected={workspace.channel}
        is_vertical={true}
        on.select={workspace.open(value)}
      >
        view label(channel) { <ChannelIcon channel={channel}/> {channel.title} }
      </tabs.Tabs>
    </section>
    <section class="examples">
      <h2>"Try a draft"</h2>
      for example in Example.all {
        <button on.click={workspace.show(example)}>
          <Icon name={icons.pen_line}/>{example.title}
        </button>
      }
    </section>
    <section class="browse">
      <button on.click={on.browse()}><Icon name={icons.book_user}/>"Directory"</button>
    </section>
    <footer>
      <Avatar name={writer.full_name} aria-hidden="true"/>
      <p><small>"You're writing as"</small>{writer.full_name}</p>
      <button
        class="ghost icon small"
        aria-label="Start over"
        data-tip="Start over"
        on.click={offer_to_start_over()}
      >
        <Icon name={icons.rotate_ccw}/>
      </button>
    </footer>
  </div>
}

action offer_to_start_over() {
  skip if running

  detail = "This erases your messages and your draft, and removes the people you added to channels."
  if await dialog.confirm("Start over?", detail: detail, accept: "Erase", is_destructive: true) {
    workspace.start_over()
  }
}

pub view ChannelIcon(channel: Channel) {
  <Icon name={if channel.is_private { icons.lock } else { icons.hash }}/>
}
