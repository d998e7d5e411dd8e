// Makes the charts inside it into one large slider for the salary.
import ../charts/scale { Scale }
import ../notation { dollars }
import ../rules/money { Cents, dollar }
import ../state/pay

const key_step = 500 * dollar

// `held` keeps the axis still during a drag, since it would otherwise follow the salary.
pub view SalarySlider(salary: Cents, across: Scale, edit held: Scale?, children: view()) {
  var hover: F64? = none
  var before_drag = pay.entries.given

  live top = pay.worker.top_salary()

  fn grab(pointer: PointerEvent) {
    // A second finger is part of the same touch.
    if pointer.button != 0 or @held is not none { return }
    @before_drag = pay.entries.given
    @held = across
    follow(pointer)
  }

  fn follow(pointer: PointerEvent) {
    fraction = pointer.x / pointer.width
    @hover = if @held is none { fraction } else { none }
    if @held is some(axis) { pay.set_salary(min(axis.value_near(fraction), @top)) }
  }

  // The browser cancels a touch that turns out to scroll or zoom, which shouldn't change anything.
  fn cancel() {
    if @held.take() is not none { pay.set_given(@before_drag) }
  }

  fn nudge(steps: Int) { pay.set_salary((salary + steps * key_step).clamp(0, @top)) }

  <div
    class="slider"
    role="slider"
    tabindex="0"
    aria-label="Salary on the curves"
    aria-valuemin="0"
    aria-valuemax={@top / dollar}
    aria-valuenow={salary / dollar}
    aria-valuetext={dollars(salary)}
    on.pointerdown={grab(event)}
    on.pointermove={follow(event)}
    on.pointerup={@held = none}
    on.pointercancel={cancel()}
    on.pointerleave={@hover = none}
    on.keydown.left.prevent={nudge(-1)}
    on.keydown.right.prevent={nudge(1)}
  >
    children()
    <Marker class="you" place={across.place(salary)}>{dollars(salary)}</Marker>
    if @hover is some(fraction) {
      pointed = min(across.value_near(fraction), @top)
      <Marker class="pointed" place={across.place(pointed)}>
        "{dollars(pointed)} takes home {dollars(pay.worker.take_home(pointed))}"
      </Marker>
    }
  </div>
}

// The label slides along its line as that moves, so that it never leaves the chart.
view Marker(place: F64, children: view(), ...div) {
  <div class="marker" style.left="{place}%" ...>
    <span style.translate="{-place}%">children()</span>
  </div>
}
