import site
import widgets/toasts
import widgets/tooltips
import ./rules/promises
import ./views/room { Room }
import ./views/sidebar { Sidebar }
import ./views/who_hears { WhoHears }

// What the page shows depends on the time, so it isn't drawn ahead.
const config = site.Config { base: "./", render: :in_browser }

view Page() {
  <div class="app">
    <Sidebar/>
    <Room/>
    <WhoHears/>
    <toasts.ToastList/>
    <tooltips.Tooltips/>
  </div>
}
