// The open channel, with the composer at its foot.
import widgets/tabs
import ../state/workspace
import ./composer { Composer }
import ./sidebar { ChannelIcon }
import ./thread { Thread }
import ./timeline { Timeline }

pub view Room() {
  live kind = if workspace.channel.is_private { "Private" } else { "Public" }

  <main>
    <tabs.Panel id="channels" class="room">
      <header>
        <h2><ChannelIcon channel={workspace.channel}/>{workspace.channel.title}</h2>
        <p>"{@kind} · {workspace.roster.members.size} members · {workspace.channel.topic}"</p>
      </header>
      <Thread/>
      <div class="desk">
        <Composer/>
        <Timeline/>
      </div>
    </tabs.Panel>
  </main>
}
