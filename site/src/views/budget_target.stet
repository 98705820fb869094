// Says how many usual sign-ups a target needs. The target is a question, and no part of the plan.
import ../rules/budget
import ../rules/reading
import ../rules/triangle
import ../state/book
import ../state/display

pub view Target() {
  var typed = ""
  live month = book.month_text(book.counts.latest() + display.horizon)

  if book.projected is none { return }
  <div class="target">
    <label>
      "Target subscribers in {@month}"
      <input inputmode="numeric" value={edit @typed}/>
    </label>
    <div class="answer" role="status">
      if reading.total(@typed) is some(target) {
        <Answer target={target}/>
      } else if not @typed.is_blank() {
        <span class="danger">"Type the target as a whole number, such as 2,500."</span>
      }
    </div>
  </div>
}

view Answer(target: Int) {
  projected = book.projected else return

  match budget.usual_for_target(target, book.intended, book.counts, projected, display.horizon) {
    some(needed) => {
      <span>"That needs {needed.with_noun("usual sign-up", "usual sign-ups")} a month."</span>
      <button class="small" on.click={book.change_plan(it => it.usual_sign_ups = needed)}>
        "Use {needed.with_commas()}"
      </button>
    }
    none => <span>
      "That can’t be reached with any number of usual sign-ups, up to "
      "{triangle.max_count.with_commas()} a month. Lines with their own sign-ups keep them."
    </span>
  }
}
