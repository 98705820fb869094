// Three pictures of the forecast.
import locale
import ../rules/flags
import ../rules/forecast { Forecast }
import ../rules/measure
import ../rules/plot { Plot }
import ../rules/pricing
import ../rules/wording
import ../state/book
import ../state/display

pub view Charts() {
  projected = book.projected else return

  <div class="charts">
    <SurvivalChart projected={projected}/>
    <SubscriberChart projected={projected}/>
    <PaybackChart projected={projected}/>
  </div>
}

view SurvivalChart(projected: Forecast) {
  last_age = max(book.counts.latest(), display.horizon)
  last_measured = projected.rates.find_last_where(rate => rate.intakes > 0) else 0
  percents = projected.curve[..last_age + 1].map(share => share * 100.0)
  scales = Plot(F64(last_age), 100.0)
  left = wording.whole(percents[display.horizon])

  <Chart
    id="survival"
    title="How long subscribers stay"
    caption="Of 100 sign-ups, {left} are left at month {display.horizon}. Each thin line is one intake."
    scales={scales}
  >
    view x_label(age) { "month {age}" }
    view y_label(percent) { "{wording.whole(percent)}%" }
    for row in 0..book.counts.intakes.size { <IntakeLine row={row} scales={scales}/> }
    <polyline class="main" points={scales.points(percents[..last_measured + 1])}/>
    <polyline
      class="main borrowed"
      points={scales.points(percents[last_measured..], from: last_measured)}
    />
  </Chart>
}

view IntakeLine(row: Size, scales: Plot) {
  points = measure.shares_left(book.counts.intakes[row])
    .map(((age, share)) => scales.point(age, share * 100.0))

  <polyline class="intake" class.weak={book.blamed.has(:intake(row))} points={points.join(" ")}/>
}

view SubscriberChart(projected: Forecast) {
  paying = List.filled_by(book.counts.months + display.horizon, month => projected.paying_in(month))
  lines = book.budgeted?.lines else []
  planned = List.filled(book.counts.months, 0.0) + lines.map(line => line.planned)
  scales = Plot.for_bars(List.filled_by(paying.size, month => paying[month] + planned[month]))
  bar_width = min(0.75 * (scales.x(1.0) - scales.x(0.0)), 16.0)
  caption = if planned.any(count => count > 0.0) {
    "Pale bars rest on projections. The blue on top is from the sign-ups planned in the budget."
  } else {
    "Pale bars rest on projections, with no new sign-ups."
  }

  <Chart id="subscribers" title="Paying subscribers" caption={caption} scales={scales}>
    view x_label(month) { {book.month_text(month)} }
    view y_label(count) { {locale.compact(count)} }
    for month, count in paying key month {
      everyone = count + planned[month]
      x = scales.x(F64(month)) - bar_width / 2.0
      of_which = if planned[month] > 0.0 {
        ", with {wording.whole(planned[month])} from the plan"
      } else {
        ""
      }
      tip = "{book.month_text(month)}: {wording.whole(everyone)}{of_which}"
      <rect
        class.estimate={not flags.is_fully_counted(book.counts, month)}
        class.bad={book.blamed.has(:month(month))}
        x={x}
        y={scales.y(count)}
        width={bar_width}
        height={plot.bottom - scales.y(count)}
        rx="1.5"
        data-tip={tip}
      />
      if planned[month] > 0.0 {
        <rect
          class="planned"
          x={x}
          y={scales.y(everyone)}
          width={bar_width}
          height={scales.y(count) - scales.y(everyone)}
          rx="1.5"
          data-tip={tip}
        />
      }
    }
  </Chart>
}

view PaybackChart(projected: Forecast) {
  payback = projected.total.payback
  months = ((payback else F64.infinity()) * 1.5).to_int_clamped(6, pricing.max_payback_months)
  earned = book.prices.earnings(projected.curve[..months])
  scales = Plot(F64(months), max(earned[months], book.average_cost))
  cost_y = scales.y(book.average_cost)

  <Chart
    id="payback"
    title="Repaying one sign-up"
    caption="The margin on their payments, from the sign-up month on."
    scales={scales}
  >
    view x_label(month) { "{month} mo" }
    view y_label(amount) { "{book.prices.currency.sign}{locale.compact(amount)}" }
    <line class="cost" x1={plot.left} x2={plot.right} y1={cost_y} y2={cost_y}/>
    <text class="note" x={plot.left} y={cost_y - 4.0}>"Advertising"</text>
    <polyline class="main" points={scales.points(earned)}/>
    if payback is some(length) {
      <circle cx={scales.x(length)} cy={cost_y} r="4.5" data-tip={wording.payback(length)}/>
    }
  </Chart>
}

view Chart(
  id: HtmlName,
  title: Str,
  caption: Str,
  scales: Plot,
  x_label: view(Int),
  y_label: view(F64),
  children: view(),
) {
  <section class="panel" id={id}>
    <h2>{title}</h2>
    <p>{caption}</p>
    <svg viewBox="0 0 {plot.width} {plot.height}" role="img" aria-label={title}>
      for at, tick in scales.y_ticks() key at {
        <line x1={plot.left} x2={plot.right} y1={scales.y(tick)} y2={scales.y(tick)}/>
        <text class="y" x={plot.left - 10.0} y={scales.y(tick)}>y_label(tick)</text>
      }
      for tick in scales.x_ticks() {
        <text class="x" x={scales.x(F64(tick))} y={plot.bottom + 18.0}>x_label(tick)</text>
      }
      children()
    </svg>
  </section>
}
