// The table of job offers, which is kept in the browser.
import icons { Icon }
import storage
import extra/data_table
import widgets/toasts
import ../notation { dollars, exact_dollars, percentage, signed_dollars }
import ../rules/jobs { Measure, Terms }
import ../rules/outcomes { Outcome, outcomes_of }
import ../rules/rounding { Rounded }
import ../rules/shortlist { Shortlist }
import ../state/law
import ../state/pay
import ./buttons { FigureButton, RemoveButton }
import ./name_field { NameField }

live saved = storage.slot("offers", Shortlist())
live measure = storage.slot("measure", Measure.cash_left)

fn keep_offer() {
  terms = pay.terms else return
  @saved.change(it => it.add(terms))
}

// Each removal has its own Undo, which waits until it's used or dismissed.
action remove_offer(id: Int) {
  overlap if running

  removal = @saved.change(it => it.remove(id)) else return
  name = "“{removal.offer.name}”"
  is_undone = await toasts.show_with_button("{name} was removed.", "Undo", duration: 0s)
  if is_undone and not @saved.change(it => it.put_back(removal)) {
    toasts.show("{name} wasn't put back. Another offer has the same terms.")
  }
}

pub view Offers() {
  live can_keep = pay.terms is some(terms) and not @saved.value.has(terms)
  live columns = [
    data_table.column("offer.name", "Offer"),
    data_table.column("offer.salary", "Salary"),
    data_table.column("pension", "Into the pension"),
    data_table.column("take_home", "Take-home"),
    data_table.column("cash_left", Measure.cash_left.title),
    data_table.column("total_value", Measure.total_value.title),
    data_table.column("behind", "Against the best"),
    data_table.column("ask.salary", "Salary to ask for"),
    data_table.actions_column("Actions", width: 104),
  ]

  // This reads no entry that's typed, so a key never waits for the offers' searches.
  live outcomes =
    outcomes_of(@saved.value.offers, law.rules, pay.children, @measure.value, pay.rounding)
  live table =
    data_table.table(@outcomes, outcome => "{outcome.offer.id}", @columns, is_paged: false)

  <section class="card" id="offers" tabindex="-1">
    <header>
      <h2>"Weigh your offers"</h2>
      <button disabled={not @can_keep} on.click={keep_offer()}>
        <Icon name={icons.bookmark_plus}/>
        "Keep this salary as an offer"
      </button>
    </header>
    if @outcomes.is_empty() {
      <p class="note">
        "Keep this salary with its pension, bonus, match and costs. Then enter another, to see which is worth more."
      </p>
    } else {
      <MeasureChoice/>
      <data_table.Table table={@table} label="Offers" class="in-pane" style.max-height="80vh">
        view cell(outcome, field) { <Cell outcome={outcome} field={field}/> }
      </data_table.Table>
    }
  </section>
}

view MeasureChoice() {
  <div class="row">
    <span id="compare-by">"Compare by"</span>
    <div class="segmented" role="group" aria-labelledby="compare-by">
      for choice in Measure.all {
        <button aria-pressed={@measure.value == choice} on.click={@measure.set(choice)}>
          {choice.title}
        </button>
      }
    </div>
  </div>
}

view Cell(outcome: Outcome, field: Str) {
  offer = outcome.offer
  terms = offer.terms.value
  extras = terms.extras.value

  match field {
    "offer.name" => <NameField
      name={offer.name}
      on.rename={@saved.change(it => it.rename(offer.id, value))}
    />
    "offer.salary" => <div class="terms">
      <span>{exact_dollars(terms.salary)}</span>
      <small>"Bonus {dollars(extras.bonus)}"</small>
      <small>"Costs {dollars(extras.costs)}"</small>
    </div>
    "pension" => <div class="pension">
      <span>"{exact_dollars(outcome.pension)} ({percentage(terms.pension_rate)})"</span>
      <small>"Employer {dollars(outcome.employer_payment)}"</small>
      <small>"Match {percentage(extras.match_rate)}"</small>
    </div>
    "take_home" => <div>
      <div class="take-home">{exact_dollars(outcome.take_home)}</div>
      if outcome.is_trapped { <span class="badge danger">"In a trap"</span> }
    </div>
    "cash_left" => <Value amount={outcome.cash_left} of={:cash_left}/>
    "total_value" => <Value amount={outcome.total_value} of={:total_value}/>
    "behind" if outcome.behind == 0 => <span class="badge success">
      if @measure.value == :cash_left { "Most in hand" } else { "Most value" }
    </span>
    "behind" => <span class="loss">{signed_dollars(-outcome.behind)}</span>
    "ask.salary" => <Ask outcome={outcome}/>
    else => <span class="buttons">
      <ShowButton terms={terms} class="small ghost" aria-label="Show {offer.name}">
        "Show"
      </ShowButton>
      <RemoveButton name={offer.name} on.remove={remove_offer(offer.id)}/>
    </span>
  }
}

view Value(amount: Int, of: Measure) {
  <span class="value" class.compared={@measure.value == of}>{exact_dollars(amount)}</span>
}

view Ask(outcome: Outcome) {
  <div class="ask">
    if outcome.ask is some(Rounded { salary, fit }) {
      <ShowButton
        terms={Terms { ..outcome.offer.terms.value, salary }}
        class="link"
        aria-label="Ask {outcome.offer.name} for {dollars(salary)}"
      >
        {dollars(salary)}
      </ShowButton>
      if fit == :no_multiple { <small>"Not rounded"</small> }
      if fit is :later_multiple(exact) {
        <small>"{dollars(exact)} would do, but rounding it up falls short"</small>
      }
    } else if outcome.behind > 0 {
      "No salary would do"
    } else {
      <span class="muted">"Nothing to ask"</span>
    }
  </div>
}

view ShowButton(terms: Terms, children: view(), ...button) {
  fn show() {
    pay.set_terms(terms)
    Window.focus("calculator")
    Window.scroll_into_view("calculator")
  }

  <FigureButton figure={terms} on.click={show()} ...>children()</FigureButton>
}
