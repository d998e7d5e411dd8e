// Takes income through the allowances, and shows how what's left fills the tax bands.
import ../notation { dollars, exact_dollars, percentage, signed_dollars }
import ../rules/bands { Band }
import ../rules/money { Cents }
import ../rules/payslip { Worker }
import ../wording { state_of }

pub view BandLadder(worker: Worker, salary: Cents) {
  live income = worker.income(salary)
  live taxable = worker.taxable(salary)
  live unused = worker.system.allowances.sum(allowance => worker.worth(allowance, salary)) - @income

  <section class="card" id="ladder">
    <h2>"How the bands fill"</h2>
    <dl class="ledger">
      <div><dt>"Income after pension"</dt><dd>{exact_dollars(@income)}</dd></div>
      for at, allowance in worker.system.allowances key at {
        <div>
          <dt>
            "{allowance.name} " <span class="note">{state_of(allowance, worker, salary)}</span>
          </dt>
          <dd>{signed_dollars(-worker.worth(allowance, salary))}</dd>
        </div>
      }
      if @unused > 0 {
        <div><dt>"Allowance left unused"</dt><dd>{signed_dollars(@unused)}</dd></div>
      }
      <div><dt>"Taxable income"</dt><dd>{exact_dollars(@taxable)}</dd></div>
    </dl>
    <ol>
      for band in worker.system.schedule.bands key band.from {
        <Rung band={band} taxable={@taxable}/>
      }
    </ol>
  </section>
}

view Rung(band: Band, taxable: Cents) {
  live inside = band.slice(taxable)
  live reach = if band.has_top() {
    "{dollars(band.from)} to {dollars(band.to)}"
  } else {
    "Over {dollars(band.from)}"
  }

  <li>
    <span class="note">{@reach}</span>
    <span class="charge" class.muted={@inside == 0}>
      "{percentage(band.rate)} of {dollars(@inside)}"
    </span>
    <progress aria-label={@reach} value={@inside} max={band.to - band.from}></progress>
  </li>
}
