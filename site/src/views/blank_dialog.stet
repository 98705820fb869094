// Starts an empty triangle, for someone who would rather type than paste.
import widgets/dialog
import ../rules/month_cell
import ../rules/triangle { MonthCount, Triangle }
import ../state/book

pub view BlankDialog(on.close) {
  var first_text = book.month_text(0)
  var months: MonthCount? = 12
  live first_month = month_cell.read(@first_text)

  fn start() {
    (some(first), some(size)) = (@first_month, @months) else return
    book.set_counts_erasing_exclusions(Triangle.blank(first, size, size))
    on.close()
  }

  <dialog.Dialog aria-label="Start an empty triangle" on.close={on.close()}>
    <form on.submit={start()}>
      <h2>"Start an empty triangle"</h2>
      <label>
        "First sign-up month"
        <input autofocus value={edit @first_text}/>
      </label>
      if @first_month is none {
        <small class="danger">"Write a month as 2026-03 or Mar 2026."</small>
      }
      <label>
        "Months so far (1 to {triangle.max_months})"
        <input inputmode="numeric" value={edit @months}/>
      </label>
      <footer>
        <button type="button" on.click={on.close()}>"Cancel"</button>
        <button class="primary" disabled={@first_month is none or @months is none}>"Start"</button>
      </footer>
    </form>
  </dialog.Dialog>
}
