// A few lines to get someone started, and the keys.
import widgets/dialog
import widgets/shortcuts
import ../state/keys

pub view Guide() {
  var shows_keys = false

  <section>
    <p class="muted">
      "Press "
      <b>"Rehearse"</b>
      " to watch. Drag a command along the track, and it lands only on its own foot. Click a wheel there to widen it. "
      <button class="link" on.click={@shows_keys = true}>"Keyboard shortcuts"</button>
    </p>
    if @shows_keys {
      <dialog.Dialog aria-label="Keyboard shortcuts" on.close={@shows_keys = false}>
        <div class="stack">
          <h2>"Keyboard shortcuts"</h2>
          <shortcuts.Sheet commands={keys.all}/>
          <p>
            "The arrow keys move the command, corner or landmark that has the focus, and Delete removes it. They move a peg too."
          </p>
          <button on.click={@shows_keys = false}>"Done"</button>
        </div>
      </dialog.Dialog>
    }
  </section>
}
