import widgets/shortcuts
import widgets/toasts
import widgets/tooltips
import ./state/book
import ./state/cursor
import ./views/assumptions { Assumptions }
import ./views/budget_panel { BudgetPanel }
import ./views/charts { Charts }
import ./views/findings { Findings }
import ./views/headlines { Headlines }
import ./views/intakes { Intakes }
import ./views/method { Method }
import ./views/paste_dialog { PasteDialog }
import ./views/toolbar { Toolbar }
import ./views/triangle_panel { TrianglePanel }
import ./views/unfinished

type Shortcut = undo | redo

const commands = [
  shortcuts.Command { id: Shortcut.undo, label: "Undo", keys: "mod+z" },
  shortcuts.Command { id: Shortcut.redo, label: "Redo", keys: "mod+shift+z" },
]

view Page() {
  var listener = shortcuts.Listener()

  // The text that the paste dialog opened with, for as long as it is open.
  var pasted: Text? = none

  <main
    on.mount={unfinished.hold_changes_while_away()}
    on.keydown={match @listener.press(event, commands) {
      some(:undo) => book.undo_change()
      some(:redo) => book.redo_change()
      none => {}
    }}
    on.paste={
      if not event.in_text_field and @pasted is none {
        event.prevent_default()
        if not cursor.paste(event.text) { @pasted = event.text }
      }
    }
  >
    <header>
      <hgroup>
        <h1>"Subscriber Retention Triangle"</h1>
        <p>
          "Who will still be paying, and was it a weak intake or just a bad month? "
          if book.is_example { <span class="badge">"Example data"</span> }
        </p>
      </hgroup>
      <Toolbar on.paste_table={@pasted = ""}/>
    </header>
    if book.is_unreadable {
      <p class="alert warning">
        "What was saved in this browser can’t be read, so this is the example."
      </p>
    }
    <div class="with-side"><Headlines/><Assumptions/></div>
    <div class="with-side">
      <TrianglePanel/>
      <div class="findings"><Findings/></div>
    </div>
    <Charts/>
    <BudgetPanel/>
    <Intakes/>
    <Method/>
    if @pasted is some(text) { <PasteDialog pasted={text} on.close={@pasted = none}/> }
    <toasts.ToastList/>
    <tooltips.Tooltips/>
  </main>
}
