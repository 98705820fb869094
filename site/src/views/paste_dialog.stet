// Takes a whole table, and says how it was understood before anything is replaced.
import time { YearMonth }
import uploads
import widgets/dialog
import widgets/toasts
import ../rules/flags
import ../rules/importing { Imported }
import ../rules/wording
import ../state/book

// Ten years of the largest counts take a tenth of this.
const max_file_bytes = 2_000_000

const placeholder = """
  Month, Sign-ups, 1, 2
  2026-01, 500, 410, 365
  2026-02, 620, 498
  2026-03, 580
  """

type Preview = waiting | refused(Text) | ready(Imported)

fn preview_of(text: Str, keeps_zeros: Bool) -> Preview {
  if text.is_blank() { return :waiting }
  Preview.ready(importing.read(text, keeps_trailing_zeros: keeps_zeros)) catch problem {
    :refused(problem.message)
  }
}

pub view PasteDialog(pasted: Str, on.close) {
  var text = Text(pasted)
  var keeps_zeros = false
  live preview = preview_of(@text, @keeps_zeros)

  action open(files: List<File>) {
    restart if running

    file = files.first() else return
    if Files.size(file) <= max_file_bytes and await Files.read_text(file) is some(contents) {
      @text = contents
    } else {
      toasts.show("That isn’t a small CSV file. Try copying its cells instead.", kind: :error)
    }
  }

  fn accept() {
    :ready(imported) = @preview else return
    book.set_counts_erasing_exclusions(imported.counts)
    toasts.show("Your counts are in. Check that the price and ad cost are yours too.")
    on.close()
  }

  <dialog.AlertDialog class="paste" aria-label="Paste your counts" on.close={on.close()}>
    <uploads.DropZone on.files={open(value)}>
      <form on.submit={accept()}>
        <h2>"Paste your counts"</h2>
        <p class="muted">
          "One row for each sign-up month: the month, how many signed up, and how many were still "
          "paying 1, 2, 3… months later, under headings such as “Sign-ups” and “Month 1”. Columns "
          "headed by calendar months work too, and so does one headed “Ad spend”. Nothing leaves "
          "this browser."
        </p>
        <textarea
          aria-label="Table"
          autofocus
          spellcheck="false"
          placeholder={placeholder}
          value={edit @text}
        ></textarea>
        <div role="status">
          match @preview {
            :waiting => {}
            :refused(message) => <p class="alert danger">{message}</p>
            :ready(imported) => {
              <p class="alert success">{summary(imported)}</p>
              <Columns imported={imported}/>
              <Dropped months={imported.dropped_months}/>
            }
          }
        </div>
        if @preview is :ready(imported)
            and imported.counts.intakes.all(it => it.counts[0] is none) {
          <p class="alert warning">
            "No column has the sign-ups, so the first month’s losses will be a guess. Head one “Sign-ups” or “0”."
          </p>
        }
        if @preview is :ready(imported) and imported.trailing_zeros > 0 {
          <label>
            <input type="checkbox" checked={edit @keeps_zeros}/>
            "The zeros that end the rows are real counts, and not months to come"
          </label>
        }
        <footer>
          <uploads.FileButton
            class="ghost"
            accept=".csv,.tsv,.txt"
            multiple={false}
            on.files={open(value)}
          >
            "Open a CSV file"
          </uploads.FileButton>
          <button type="button" on.click={on.close()}>"Cancel"</button>
          <button class="primary" disabled={@preview is not :ready(_)}>"Use these counts"</button>
        </footer>
      </form>
    </uploads.DropZone>
  </dialog.AlertDialog>
}

view Columns(imported: Imported) {
  left_out = imported.left_out_labels

  if imported.size_label is some(label) {
    <p class="alert success">"“{label}” is taken for the sign-ups."</p>
  }
  if imported.ad_spend_label is some(label) {
    <p class="alert success ad-spend">"“{label}” is the ad spend."</p>
  }
  if not left_out.is_empty() {
    <p class="alert warning left-out">
      "{wording.quoted(left_out)} {if left_out.size == 1 { "is" } else { "are" }} left out."
      if imported.ad_spend_label is none {
        " To use your own ad spend, head one column “Ad spend”."
      }
    </p>
  }
}

view Dropped(months: [YearMonth]) {
  first = months.min() else return
  last = months.max() else return

  <p class="alert warning dropped">
    if first == last {
      "{wording.month(first)} is dropped"
    } else {
      "{wording.month(first)} to {wording.month(last)} are dropped"
    }
    ", with any ad spend, since nobody is counted that late."
  </p>
}

fn summary(imported: Imported) -> Text {
  counts = imported.counts
  typed = counts.intakes.sum(intake => intake.counts.count(count => count is not none))
  (high, low) = (flags.flagged_total(counts, :too_high), flags.flagged_total(counts, :too_low))
  span = "{wording.month(counts.month(0))} to {wording.month(counts.month(counts.latest()))}"
  var found =
    "Read {typed.with_noun("count", "counts")} {imported.layout.label.lower_ascii()}, from {span}."
  if high > 0 { found.add(" {high} will be flagged for growing with age.") }
  if low > 0 { found.add(" {low} will be flagged as too low.") }
  found
}
