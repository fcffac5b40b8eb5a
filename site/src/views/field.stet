// The text field. It's a real <textarea> with invisible text, over a drawing of the same text that
// has chips. So the caret, input methods and screen readers work as they do in any field.
import browser
import widgets/combobox
import widgets/floating
import ../rules/completion { offers_for }
import ../rules/field_text { text_of }
import ../rules/picking { prospects_of }
import ../state/spotlight
import ../state/workspace
import ../state/writing
import ./message_text { MessageText }
import ./offer { OfferRow }

const most_offers = 30

// `choosing_at` is kept at the start of the name that the list of offers is open for.
pub view Field(edit choosing_at: Size?) {
  var field: HTMLTextAreaElement? = none
  var old_caret: Size? = none

  // Where the caret was, if the last thing that the writer did was to press Left or Right.
  var stepped_from: Size? = none

  // Setting the selection during a drag would end the drag, so chips are taken in afterward.
  var is_dragging = false

  live text = text_of(writing.cells)
  live ranked = if writing.query is some(query) {
    offers_for(query.text, workspace.recent)
  } else {
    []
  }

  live offered = @ranked[..min(@ranked.size, most_offers)].map(offer => offer.mention)
  live prospects = prospects_of(writing.draft, writing.zones, @offered)
  live list = combobox.choices(@offered, mode: :in_text, on.pick: writing.pick_offer(value))
  live active = if @list.is_showing and @list.active is some(at) {
    copy @offered.get(at)
  } else {
    none
  }

  fn attach(element: HTMLElement) {
    @field = element.as<HTMLTextAreaElement>()
    document.on_selectionchange(_ => read_selection())
    document.on_pointerup(_ => end_drag())
    document.on_pointercancel(_ => end_drag())
  }

  fn end_drag() {
    @is_dragging = false
    read_selection()
  }

  fn read_selection() {
    area = @field else return
    if @is_dragging or area.value != @text { return }
    (from, to) = selection_in(area)
    writing.follow_selection(from, to, @stepped_from)
    show_selection(area)
  }

  fn take_input(typed: Str, selection: (Int, Int)?) {
    caret = typed.first_bytes(selection?.1 else typed.size).char_count()
    writing.follow_input(typed, @old_caret.take() else caret, caret)
    @list.start_over()
  }

  fn press(key: KeyEvent) {
    end_drag()
    caret = if @field?.selection_direction == :backward {
      writing.draft.start
    } else {
      writing.draft.end
    }

    @stepped_from = if key.key is "ArrowLeft" | "ArrowRight" { caret } else { none }
    if (key.ctrl or key.meta) and not key.alt { press_shortcut(key) } else { _ = @list.press(key) }
  }

  task follow_draft {
    restart on writing.draft

    await next_draw()
    if @field is some(area) { show_selection(area) }
  }

  task share_choice {
    restart on @active, writing.query, writing.cells

    @choosing_at = if @list.is_showing { writing.query?.start } else { none }
    spotlight.point_at(@active)
  }

  <div class="field">
    <div class="drawing" aria-hidden="true">
      <MessageText cells={writing.cells} names={writing.names}/>
    </div>
    <textarea
      id={writing.field_id}
      aria-label="Message"
      placeholder="Write a message. Type @ to mention a person or a group."
      autofocus
      spellcheck="false"
      value={@text}
      aria-autocomplete="list"
      aria-controls={@list.id}
      aria-activedescendant={@list.active_id}
      on.mount={attach(element)}
      on.beforeinput={
        if took_history_input(event) { return }
        @old_caret = event.selection.map(selection => @text.first_bytes(selection.0).char_count())
      }
      on.input={take_input(value, event.selection)}
      on.keydown={press(event)}
      on.pointerdown={(@is_dragging, @stepped_from) = (true, none)}
      on.blur={@list.close()}
    ></textarea>
    <combobox.Listbox
      list={@list}
      anchor={:element(".composer")}
      placement={floating.Placement { side: :top, gap: 8 }}
      popup_class="offers"
      popup_label="People and groups"
    >
      view row(mention) {
        if @prospects.get(mention) is some(prospect) {
          <OfferRow mention={mention} prospect={prospect}/>
        }
      }
    </combobox.Listbox>
  </div>
}

// The browser counts in UTF-16 units, and the rules count in characters.
fn selection_in(area: HTMLTextAreaElement) -> (Size, Size) {
  (
    String.slice(area.value, 0, area.selection_start).char_count(),
    String.slice(area.value, 0, area.selection_end).char_count(),
  )
}

fn show_selection(area: HTMLTextAreaElement) {
  draft = writing.draft
  start = text_of(draft.cells[..draft.start]).utf16_size()
  end = text_of(draft.cells[..draft.end]).utf16_size()
  if (area.selection_start, area.selection_end) != (start, end) {
    area.set_selection_range(start, end, area.selection_direction)
  }
}

fn press_shortcut(event: KeyEvent) {
  match event.key.lower_ascii() {
    "enter" => workspace.send()
    "z" if not event.shift => writing.step_back()
    "z" | "y" => writing.step_forward()
    else => return
  }

  event.prevent_default()
}

// The browser's own Undo knows nothing of chips, so its menu item comes to ours, as its keys do.
fn took_history_input(event: TextEvent) -> Bool {
  match event.input_type {
    "historyUndo" => writing.step_back()
    "historyRedo" => writing.step_forward()
    else => return false
  }

  event.prevent_default()
  true
}
