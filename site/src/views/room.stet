// The open channel, with the composer at its foot.
import widgets/tabs
import ../state/workspace
import ./field { Field }
import ./hints { Hints }
import ./sidebar { ChannelIcon }

pub view Room() {
  var choosing_at: Size? = none

  live kind = if workspace.channel.is_private { "Private" } else { "Public" }

  <main>
    <tabs.Panel id="channels" class="room">
      <header>
        <h2><ChannelIcon channel={workspace.channel}/>{workspace.channel.title}</h2>
        <p>"{@kind} · {workspace.roster.members.size} members · {workspace.channel.topic}"</p>
      </header>
      <div class="desk">
        <Hints choosing_at={@choosing_at}/>
        <Field choosing_at={edit @choosing_at}/>
      </div>
    </tabs.Panel>
  </main>
}
