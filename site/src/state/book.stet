// The workbook, which is saved in the browser, and all that is worked out from it.
import storage
import extra/undo
import ../rules/budget { Budget }
import ../rules/diagnosis
import ../rules/example
import ../rules/forecast { Forecast }
import ../rules/plan { Plan }
import ../rules/pricing { Pricing }
import ../rules/scope { Scope }
import ../rules/triangle { Count, Money, Place, Triangle }
import ../rules/wording
import ../rules/workbook { Workbook }
import ./display

var history = undo.History<Workbook>.new(max_steps: 200)

// The history is dropped when another tab saves, or Undo would erase that tab's work.
live saved = storage.slot("workbook", example.book(), on.outside_change: @history.clear())

pub live is_unreadable = @saved.is_unreadable
pub live can_undo = @history.can_undo()
pub live can_redo = @history.can_redo()

pub live counts = @saved.value.counts
pub live excluded = @saved.value.excluded
pub live prices = @saved.value.prices
pub live intended = @saved.value.plan
pub live is_example = @saved.value.is_example
pub live has_own_work = @saved.value != example.book()

pub live can_add_month = @counts.months < triangle.max_months
pub live can_remove_month = @counts.months > 1
pub live column_count = display.layout.column_count(@counts, display.horizon)
pub live diagnosed = diagnosis.diagnose(@counts)
pub live blamed = @diagnosed.findings.map(finding => finding.scope)
pub live projected = Forecast.of(@counts, @excluded, @prices, display.horizon)
pub live with_nothing_excluded = Forecast.of(@counts, [], @prices, display.horizon)
pub live average_cost = @prices.average_cost(@counts, @excluded)

pub live budgeted = @projected.map(
  found => Budget.of(@intended, @counts, found, @prices, @average_cost, display.horizon)
)

pub fn month_text(number: Int) -> Text { wording.month(@counts.month(number)) }

pub fn money_text(amount: F64) -> Text { wording.money(amount, @prices.currency) }

// Sign-ups have no loss, so only their intake's exclusion touches them, and not their month's.
pub fn is_excluded_sign_ups(place: Place) -> Bool {
  place.age == 0 and @excluded.has(:intake(place.row))
}

// Makes one change that can be undone, and saves it.
fn change(make_change: fn(edit Workbook)) {
  var changed = copy @saved.value
  @history.change(edit changed, make_change)
  @saved.set(changed)
}

pub fn undo_change() {
  var restored = copy @saved.value
  if @history.undo(edit restored) { @saved.set(restored) }
}

pub fn redo_change() {
  var restored = copy @saved.value
  if @history.redo(edit restored) { @saved.set(restored) }
}

pub fn set_counts_erasing_exclusions(fresh: Triangle) {
  change(it => it.set_counts_erasing_exclusions(fresh))
}

pub fn set_counts_keeping_exclusions(edited: Triangle) { change(it => it.counts = edited) }

// A future cell holds nothing, so it is left alone.
pub fn set_count(place: Place, count: Count?) {
  if @counts.has(place) { change(it => it.counts.set_count(place, count)) }
}

pub fn show_example() { change(it => it = example.book()) }

pub fn set_excluded(part: Scope, is_excluded: Bool) {
  change(it => it.set_excluded(part, is_excluded))
}

pub fn toggle_excluded(part: Scope) { set_excluded(part, not @excluded.has(part)) }

pub fn change_prices(make_change: fn(edit Pricing)) { change(it => make_change(edit it.prices)) }

pub fn change_plan(make_change: fn(edit Plan)) { change(it => make_change(edit it.plan)) }

pub fn set_ad_spend(row: Size, spend: Money?) { change(it => it.counts.set_ad_spend(row, spend)) }

pub fn add_month() {
  if @can_add_month { change(it => it.counts.add_month()) }
}

pub fn add_missing_rows() { change(it => it.counts.add_missing_rows()) }

pub fn remove_month() {
  if @can_remove_month { change(it => it.remove_month()) }
}
