import ../notation { dollars, signed_dollars }
import ../rules/money { Cents }
import ../rules/payslip { Worker }
import ../rules/raises { Raise, effects_of, kept_of }
import ../wording { title_of }
import ./waterfall { color_of }

pub view RaiseBreakdown(worker: Worker, salary: Cents, raise: Raise) {
  <section class="card" id="raise">
    <h2>"Where the raise goes"</h2>
    if kept_of(worker, salary, raise) is some(kept) {
      <dl class="ledger">
        <div>
          <dt>"From {dollars(salary)} to {dollars(salary + raise)}"</dt>
          <dd>{signed_dollars(raise)}</dd>
        </div>
        for at, effect in effects_of(worker, salary, salary + raise) key at {
          <div>
            <dt>
              <span class="swatch" style.background-color={color_of(effect.source)}></span>
              {title_of(effect.source)}
            </dt>
            <dd>{signed_dollars(effect.change)}</dd>
          </div>
        }
        <div class.loss={kept < 0}>
          <dt>"Change in take-home pay"</dt><dd>{signed_dollars(kept)}</dd>
        </div>
      </dl>
    } else {
      <p class="note">"Try a smaller raise or a lower salary."</p>
    }
  </section>
}
