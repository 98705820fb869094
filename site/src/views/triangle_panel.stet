// The grid, with its controls and its key.
import ../rules/layout { Layout }
import ../rules/measure { Measure }
import ../rules/wording
import ../state/display
import ./grid { Grid }
import ./inspector { Inspector }

pub view TrianglePanel() {
  <section class="panel stack" aria-label="The triangle">
    <div class="row">
      <div class="segmented" role="group" aria-label="Columns">
        for choice in Layout.all {
          <button aria-pressed={display.layout == choice} on.click={display.set_layout(choice)}>
            {choice.label}
          </button>
        }
      </div>
      <select aria-label="Cells show" value={display.shown} on.change={display.set_shown(value)}>
        for choice in Measure.all { <option value={choice.name}>{choice.label}</option> }
      </select>
      <Key/>
    </div>
    <Grid/>
    <Inspector/>
  </section>
}

view Key() {
  <p class="key end">
    <span class="counted">"Counted"</span>
    <span class="weak">"Weak intake"</span>
    <span class="bad">"Bad month"</span>
    <span class="odd">"Odd cell"</span>
    <span class="flagged"><b>{wording.flag_mark(:too_high)}</b>" Count that grows"</span>
    <span class="flagged"><b>{wording.flag_mark(:too_low)}</b>" Too low"</span>
    <span class="missing">"Not entered"</span>
    <span class="left-out">"Excluded"</span>
    <i>"Projected"</i>
  </p>
}
