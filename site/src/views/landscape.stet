// The two curves, with the traps and cutoffs marked on them.
import ../charts/curves { Point, close_up, kept_curve, overview, take_home_curve }
import ../charts/flags { flags_for }
import ../charts/scale { Scale }
import ../notation { dollars, percentage, short_dollars }
import ../rules/money { Cents, full_rate, max_cents }
import ../rules/raises { kept_of, least_raise, most_raise, share_kept }
import ../state/pay
import ./number_field { LiveField }
import ./plot { Plot, height_parts }
import ./salary_slider { SalarySlider }
import ./standing { Standing }

// A small raise over a cliff loses many times itself, and to show all of that would flatten the
// rest.
const lowest_share_shown = -2 * full_rate
const lane_pixels = 19

pub view Landscape(salary: Cents) {
  var is_close_up = false
  var held: Scale? = none

  live landmarks =
    pay.cutoffs.map(cutoff => cutoff.salary) + pay.traps.map(trap => trap.recovery else trap.edge)
  live top = pay.worker.top_salary()
  live across = @held
    else if @is_close_up { close_up(salary, @top) } else { overview(salary, @landmarks, @top) }

  <section class="card" id="landscape">
    <header>
      <h2>"Is a raise worth it?"</h2>
      <div class="segmented" role="group" aria-label="Salaries to show">
        <button aria-pressed={not @is_close_up} on.click={@is_close_up = false}>"Overview"</button>
        <button aria-pressed={@is_close_up} on.click={@is_close_up = true}>"Close-up"</button>
      </div>
    </header>
    <Verdict salary={salary}/>
    <SalarySlider salary={salary} across={@across} held={edit @held}>
      <TakeHomePlot salary={salary} across={@across}/>
      <KeptPlot salary={salary} across={@across}/>
      <div class="axis">
        for tick in @across.ticks(7) {
          <span style.left="{@across.place(tick)}%">{short_dollars(tick)}</span>
        }
      </div>
    </SalarySlider>
    <p class="note">
      "Drag along the curves to try a salary. In a "
      <span class="key">"shaded stretch"</span>
      ", some lower salary takes home more."
    </p>
    <Standing salary={salary}/>
  </section>
}

view Verdict(salary: Cents) {
  live raise = pay.entries.raise

  <div class="verdict">
    <span>"A raise of"</span>
    <LiveField
      label="Next raise"
      number={@raise}
      least={least_raise}
      most={most_raise}
      on.enter={pay.set_raise(value)}
    />
    <span id="verdict" role="status">
      match kept_of(pay.worker, salary, @raise) {
        none
          if pay.worker.bonus
            > 0 => "would take salary and bonus past {dollars(max_cents)}, which is this page's limit."
        none => "would go past {dollars(max_cents)}, which is this page's limit."
        some(kept) if kept < 0 => {
          "leaves you " <strong class="loss">"{dollars(-kept)} worse off"</strong> "."
        }
        some(kept) => {
          "lets you keep "
          <strong class="gain">{dollars(kept)}</strong>
          ", or {percentage(share_kept(kept, @raise))}."
        }
      }
    </span>
  </div>
}

view TakeHomePlot(salary: Cents, across: Scale) {
  live points = take_home_curve(pay.worker, pay.corners, across)
  live up = Scale.fitting(@points.map(point => point.value)).rounded(2 * height_parts)
  live here = Point { salary, value: pay.worker.take_home(salary) }

  <Plot
    id="take-home-plot"
    class="upper"
    points={@points}
    across={across}
    up={@up}
    unit={:dollars}
    here={@here}
  >
    <Hazards across={across} has_labels/>
    <h3>"Take-home pay, by salary"</h3>
  </Plot>
}

view KeptPlot(salary: Cents, across: Scale) {
  live raise = pay.entries.raise
  live points = kept_curve(pay.worker, pay.corners, across, @raise)
  live lowest = @points.map(point => point.value).min() else 0
  live up =
    Scale { low: @lowest.clamp(lowest_share_shown, 0), high: full_rate }.rounded(height_parts)
  live here = kept_of(pay.worker, salary, @raise)
    .map(kept => Point { salary, value: share_kept(kept, @raise) })

  <Plot
    id="kept-plot"
    class="lower"
    points={@points}
    across={across}
    up={@up}
    unit={:percent}
    here={@here}
  >
    <Hazards across={across}/>
    <h3>"Share kept of the next {dollars(@raise)}"</h3>
  </Plot>
}

view Hazards(across: Scale, has_labels: Bool = false) {
  live cutoffs = pay.cutoffs.filter(cutoff => across.has(cutoff.salary))

  for trap in pay.traps key trap.edge {
    (from, to) =
      (max(trap.edge, across.low), min(trap.recovery else pay.worker.top_salary(), across.high))
    if from >= to { continue }
    <div
      class="trap"
      style.left="{across.place(from)}%"
      style.width="{across.length(to - from)}%"
    ></div>
  }
  for lane, flag in flags_for(@cutoffs) key lane {
    count = flag.to - flag.from
    for at, cutoff in @cutoffs[flag.from..flag.to] key at {
      place = across.place(cutoff.salary)
      <div class="cutoff" style.left="{place}%">
        if has_labels and at == 0 {
          <span style.translate="{-place}%" style.bottom="{4 + lane * lane_pixels}px">
            if count == 1 { "{cutoff.relief.name} stops" } else { "{count} cutoffs" }
          </span>
        }
      </div>
    }
  }
}
