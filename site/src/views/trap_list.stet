// The traps and cutoffs in words.
import ../notation { dollars }
import ../rules/money { Cents }
import ../rules/wobble { wobble_of }
import ../state/pay
import ../wording { cause_of }
import ./buttons { FigureButton }

pub view TrapList() {
  <section class="card" id="traps">
    <h2>"Where more pay means less"</h2>
    if pay.traps.is_empty() {
      <p class="note">
        "Nowhere, apart from small change. To see a trap, edit the rules so that a credit stops."
      </p>
    } else {
      <Traps/>
    }
    if not pay.cutoffs.is_empty() { <Cutoffs/> }
  </section>
}

view Traps() {
  <ul id="trap-list">
    for trap in pay.traps key trap.edge {
      <li>
        <p>
          if trap.recovery is some(recovery) {
            "Between " <SalaryLink salary={trap.edge}/> " and " <SalaryLink salary={recovery}/>
          } else {
            "Anywhere above " <SalaryLink salary={trap.edge}/>
          }
        </p>
        <p class="note">
          "You're up to {dollars(trap.loss)} worse off, because {cause_of(trap, pay.worker)}."
        </p>
      </li>
    }
  </ul>
  <p class="note">
    "Rounding each line to the cent adds at most {dollars(wobble_of(pay.worker.system))} to a loss."
  </p>
}

view Cutoffs() {
  <h3>"Sudden cutoffs"</h3>
  <ul id="cutoff-list">
    for at, cutoff in pay.cutoffs key at {
      <li>
        "{cutoff.relief.name} of {dollars(cutoff.relief.in_full(pay.worker.children))} stops above "
        <SalaryLink salary={cutoff.salary}/>
      </li>
    }
  </ul>
}

view SalaryLink(salary: Cents) {
  <FigureButton figure={salary} class="link" on.click={pay.set_salary(salary)}>
    {dollars(salary)}
  </FigureButton>
}
