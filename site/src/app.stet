import site
import ./rules/promises
import ./views/field { Field }

// What the page shows depends on the time, so it isn't drawn ahead.
const config = site.Config { base: "./", render: :in_browser }

view Page() {
  <main class="flow narrow">
    <h1>"Mentions and Who Hears"</h1>
    <Field/>
  </main>
}
