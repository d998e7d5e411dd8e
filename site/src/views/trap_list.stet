// The traps and cutoffs in words, and where the salary stands among them.
import ../notation { dollars, percentage }
import ../rules/escape { pension_escape }
import ../rules/money { Cents }
import ../state/pay
import ../wording { cause_of }

pub view TrapList(salary: Cents) {
  <section class="card" id="traps" tabindex="-1">
    <h2>"Where more pay means less"</h2>
    <Standing salary={salary}/>
    if not pay.traps.is_empty() { <Traps/> }
    if not pay.cutoffs.is_empty() { <Cutoffs/> }
  </section>
}

view Standing(salary: Cents) {
  live current = pay.traps.first_where(trap => trap.has(salary))
  live behind = pay.worker.take_home(@current?.edge else salary) - pay.worker.take_home(salary)

  <p id="standing" class.loss={@behind > 0}>
    if @current is some(trap) and @behind > 0 {
      "You're in a trap. A salary of {dollars(trap.edge)} takes home {dollars(@behind)} more than yours."
    } else if pay.traps.first_where(trap => trap.edge >= salary) is some(trap) {
      if trap.edge == salary {
        "You're at the very edge of a trap."
      } else {
        "The next trap starts {dollars(trap.edge - salary)} above your salary."
      }
    } else if pay.traps.is_empty() {
      "These rules have no traps for you."
    } else {
      "No trap starts above your salary."
    }
  </p>
  if pension_escape(pay.worker, salary) is some(way_out) {
    rate = percentage(way_out.pension_rate)
    <div class="way-out">
      <p>
        "With {rate} going into your pension, you'd save more and take home {dollars(way_out.gain)} more."
      </p>
      <button on.click={pay.set_job(salary, way_out.pension_rate)}>
        "Raise the pension to {rate}"
      </button>
    </div>
  }
}

view Traps() {
  <ul id="trap-list">
    for trap in pay.traps key trap.edge {
      <li>
        <p>
          if trap.recovery is some(recovery) {
            "Between " <SalaryLink salary={trap.edge}/> " and " <SalaryLink salary={recovery}/>
          } else {
            "Anywhere above " <SalaryLink salary={trap.edge}/>
          }
        </p>
        <p class="note">
          "You're up to {dollars(trap.loss)} worse off, because {cause_of(trap, pay.worker)}."
        </p>
      </li>
    }
  </ul>
}

view Cutoffs() {
  <h3>"Sudden cutoffs"</h3>
  <ul id="cutoff-list">
    for at, cutoff in pay.cutoffs key at {
      <li>
        "{cutoff.relief.name} of {dollars(cutoff.relief.in_full(pay.worker.children))} stops above "
        <SalaryLink salary={cutoff.salary}/>
      </li>
    }
  </ul>
}

view SalaryLink(salary: Cents) {
  <button class="link" on.click={pay.set_salary(salary)}>{dollars(salary)}</button>
}
