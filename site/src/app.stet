import site
import widgets/dialog
import widgets/toasts
import widgets/tooltips
import ./rules/promises  // Nothing calls these, but importing them has them proved.
import ./rules/silence
import ./state/clock { DeviceClock, WallClock }
import ./state/workspace
import ./state/writing
import ./views/directory { Directory }
import ./views/room { Room }
import ./views/sidebar { Sidebar }
import ./views/who_hears { WhoHears }

// What the page shows depends on the time, so it isn't drawn ahead.
const config = site.Config { base: "./", render: :in_browser }

// Nothing on the page wakes anyone without a yes.
claim before workspace.dispatch(agreed) { agreed.is_empty() or dialog.confirm returned true }

with WallClock = DeviceClock {}

view Page() {
  var is_browsing = false

  <div class="app">
    <Sidebar on.browse={@is_browsing = true}/>
    <Room/>
    <WhoHears/>
    if @is_browsing {
      <Directory
        on.pick={
          @is_browsing = false
          writing.add_mention(value)
        }
        on.close={@is_browsing = false}
      />
    }
    <dialog.ConfirmDialog/>
    <toasts.ToastList/>
    <tooltips.Tooltips/>
  </div>
}
