// The fields at the top of the page.
import icons { Icon }
import ../notation { exact_dollars, dollars }
import ../rules/jobs { Measure }
import ../rules/money { Cents }
import ../rules/reliefs { Children, max_children }
import ../rules/rounding { Rounded, Rounding }
import ../state/pay
import ../wording { shared_limit }
import ./number_field { LiveField, NumberField }

pub view Calculator() {
  // The salary and take-home pay aren't LiveFields, which would only put back a number. Abandoning
  // an edit of either also restores which way the page was working.
  var before = pay.entries.given

  live is_backward = pay.entries.given is :take_home(_)
  live in_hand = pay.salary.map(salary => pay.worker.take_home(salary))
  live shown: Int? = if pay.entries.given is :take_home(target) { target } else { @in_hand }

  live salary_note = if pay.found is some(found) and @in_hand is some(in_hand) {
    how_found(found, pay.rounding, in_hand)
  } else if pay.salary is some(salary) {
    monthly(salary)
  } else {
    "No salary was found."
  }

  <section class="calculator" id="calculator" aria-label="Your pay" tabindex="-1">
    <div class="salary">
      <label class="large">
        "Yearly salary"
        <NumberField
          label="Yearly salary"
          number={pay.salary}
          most={pay.worker.top_salary()}
          why_no_more={shared_limit}
          on.begin={@before = pay.entries.given}
          on.preview={pay.set_salary(value)}
          on.abandon={pay.set_given(@before)}
        />
        <small id="salary-note">{@salary_note}</small>
      </label>
      <RoundingChoice/>
    </div>
    <label>
      "Pension"
      <LiveField
        label="Pension"
        unit={:percent}
        number={pay.entries.pension_rate}
        on.enter={pay.set_pension_rate(value)}
      />
    </label>
    <label>
      "Children"
      <select
        aria-label="Children"
        value={pay.entries.children}
        on.change={pay.set_children(value)}
      >
        for count in 0..=max_children { <option value={count}>"{count}"</option> }
      </select>
    </label>
    <ExtraFields/>
    <span class="direction" class.backward={@is_backward}><Icon name={icons.arrow_right}/></span>
    <label class="large take-home">
      "Take-home pay"
      <NumberField
        label="Take-home pay"
        number={@shown}
        on.begin={@before = pay.entries.given}
        on.preview={pay.set_target(value)}
        on.abandon={pay.set_given(@before)}
      />
      <small id="take-home-note">
        if @shown is some(amount) { "{monthly(amount)} " }
        if @is_backward { "This is your target." } else { "Or type a target." }
      </small>
    </label>
    if pay.salary is some(salary) { <Measures salary={salary}/> }
  </section>
}

view RoundingChoice() {
  <label class="rounding">
    "Round up to"
    <select aria-label="Round up to" value={pay.rounding} on.change={pay.set_rounding(value)}>
      for choice in Rounding.all { <option value={choice.name}>{choice.title}</option> }
    </select>
  </label>
}

view ExtraFields() {
  <div class="extras">
    <label>
      "Bonus"
      <LiveField
        label="Bonus"
        number={pay.extras.bonus}
        most={pay.entries.given.top_bonus()}
        why_no_more={shared_limit}
        on.enter={pay.set_bonus(value)}
      />
      <small>"Each year."</small>
    </label>
    <label>
      "Employer match"
      <LiveField
        label="Employer match"
        unit={:percent}
        number={pay.extras.match_rate}
        on.enter={pay.set_match_rate(value)}
      />
      <small>"Up to your rate."</small>
    </label>
    <label>
      "Job costs"
      <LiveField label="Job costs" number={pay.extras.costs} on.enter={pay.set_costs(value)}/>
      <small>"Each year, such as fares."</small>
    </label>
  </div>
}

view Measures(salary: Cents) {
  <dl id="measures">
    <dt>"Employer pays " <small>"into your pension"</small></dt>
    <dd>{dollars(pay.job.employer_payment(salary))}</dd>
    for measure in Measure.all {
      <dt>"{measure.title} " <small>{measure.summary}</small></dt>
      <dd>{dollars(pay.job.value(measure, salary))}</dd>
    }
  </dl>
}

fn how_found(found: Rounded, rounding: Rounding, take_home: Int) -> Text {
  lowest = "The lowest, in steps of {rounding.title}."
  in_hand = "It takes home {exact_dollars(take_home)}."
  match found.fit {
    :exact => "The lowest, to the dollar. {in_hand}"
    :next_multiple => "{lowest} {in_hand}"
    :later_multiple(exact) => "{lowest} {in_hand} The exact salary is {dollars(exact)}, but rounding that up would fall short."
    :no_multiple => "Not rounded, since no multiple of {rounding.title} would do. {in_hand}"
  }
}

fn monthly(yearly: Int) -> Text {
  "About {dollars((yearly + 600).floor_div(1200) * 100)} a month."
}
