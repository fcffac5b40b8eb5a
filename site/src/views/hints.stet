// Advice about the draft, each piece with a button that follows it.
import icons { Icon }
import ../rules/field_text { text_of }
import ../rules/typed_names { TypedName, typed_names, with_name_as }
import ../state/writing

// `choosing_at` is where the name begins that the list of offers is open for.
pub view Hints(choosing_at: Size?) {
  live names = typed_names(writing.cells).filter(name => name.zone == :plain)
  live loose = copy @names.first_where(name => choosing_at != name.start)

  <div class="hints" aria-live="polite">
    if @loose is some(name) { <LooseName name={name}/> }
  </div>
}

view LooseName(name: TypedName) {
  <div class="hint loose">
    <Icon name={icons.circle_question_mark}/>
    <p>
      <strong>
        "{text_of(writing.cells[name.start..name.end])} is only text, so it notifies no one."
      </strong>
      " "
      match name.matches.size {
        0 => "Nobody in the directory has that name."
        1 => "Did you mean to mention them?"
        else => "Which one do you mean?"
      }
    </p>
    <div class="buttons">
      for mention in name.matches key mention.label() {
        <button class="small" on.click={writing.revise(with_name_as(writing.draft, name, mention))}>
          "@{mention.label()}"
        </button>
      }
    </div>
  </div>
}
