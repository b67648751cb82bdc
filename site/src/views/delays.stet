// The list of delays that the plan allows for.
import ../desk
import ../editor
import ../rules/wording
import ./buttons { EntryButtons }

pub view Delays() {
  if desk.book.delays.is_empty() { return }
  <section class="card delays">
    <h2>"Delays"</h2>
    <ul class="notes">
      for delay in desk.book.delays {
        words = wording.delay(desk.book, delay)
        <li>
          <span>{words}</span>
          <EntryButtons
            id={delay.id}
            name="the delay: {words}"
            on.open={editor.open(:delay(delay.id))}
          />
        </li>
      }
    </ul>
  </section>
}
