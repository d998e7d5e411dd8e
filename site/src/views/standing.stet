// Says where the salary stands among the traps, and offers a way out of one.
import ../notation { dollars, percentage }
import ../rules/escape { pension_escape }
import ../rules/money { Cents }
import ../state/pay
import ./buttons { FigureButton }

pub view Standing(salary: Cents) {
  live current = pay.traps.first_where(trap => trap.catches(pay.worker, salary))
  live behind = pay.worker.take_home(@current?.edge else salary) - pay.worker.take_home(salary)

  <p id="standing" class.loss={@behind > 0}>
    if @current is some(trap) {
      "You're in a trap. A salary of {dollars(trap.edge)} takes home {dollars(@behind)} more than yours."
    } else if pay.traps.first_where(trap => trap.edge >= salary) is some(trap) {
      if trap.edge == salary {
        "You're at the very edge of a trap."
      } else {
        "The next trap starts {dollars(trap.edge - salary)} above your salary."
      }
    } else if pay.traps.is_empty() {
      "These rules have no traps for you."
    } else {
      "No trap starts above your salary."
    }
  </p>
  if pension_escape(pay.worker, salary) is some(way_out) {
    rate = percentage(way_out.pension_rate)
    <div class="way-out">
      <p>
        "With {rate} going into your pension, you'd save more and take home {dollars(way_out.gain)} more."
      </p>
      <FigureButton
        figure={(salary, way_out.pension_rate)}
        class="small"
        on.click={pay.set_salary_and_pension(salary, way_out.pension_rate)}
      >
        "Raise the pension to {rate}"
      </FigureButton>
    </div>
  }
}
