// The panel in which the tax system is edited, beside the figures that it changes.
import icons { Icon }
import ../rules/bands { Band, max_bands }
import ../rules/money { dollar, full_rate, max_cents, percent }
import ../rules/reliefs { Relief }
import ../rules/system { Contribution, max_rules }
import ../state/law
import ./rule_fields { BandFields, ContributionFields, ReliefFields }

table ReliefKind | title: Str   | add_label: Str     | hint: Str {
  allowance      | "Allowances" | "Add an allowance" | "These come off income before it's taxed."
  credit         | "Credits"    | "Add a credit"     | "These are paid in cash, even if no tax is due."
}

const new_contribution = Contribution {
  name: "New contribution",
  band: Band { from: 0, to: 50_000 * dollar, rate: percent },
}

const new_band_gap = 25_000 * dollar

pub view Editor(on.close) {
  <aside class="card" id="editor" aria-label="Tax rules" tabindex="-1" autofocus>
    <header>
      <h2>"The rules"</h2>
      <div>
        <button
          class="ghost icon"
          aria-label="Undo"
          data-tip="Undo"
          disabled={not law.can_undo}
          on.click={law.step_back()}
        >
          <Icon name={icons.undo_2}/>
        </button>
        <button
          class="ghost icon"
          aria-label="Redo"
          data-tip="Redo"
          disabled={not law.can_redo}
          on.click={law.step_forward()}
        >
          <Icon name={icons.redo_2}/>
        </button>
        <button
          class="ghost icon"
          aria-label="Close the rules"
          data-tip="Close"
          on.click={on.close()}
        >
          <Icon name={icons.x}/>
        </button>
      </div>
    </header>
    <p class="note">
      "Amounts are yearly, and income is salary plus bonus, less pension. An entry applies when you press Enter or leave its field."
    </p>
    <Reliefs kind={:allowance}/>
    <Bands/>
    <Contributions/>
    <Reliefs kind={:credit}/>
  </aside>
}

view Reliefs(kind: ReliefKind) {
  live reliefs = if kind == :allowance { law.rules.allowances } else { law.rules.credits }

  fn change(make_change: fn(edit List<Relief>)) {
    law.change(it => match kind {
      :allowance => make_change(edit it.allowances)
      :credit => make_change(edit it.credits)
    })
  }

  <Group
    title={kind.title}
    hint={kind.hint}
    add_label={kind.add_label}
    can_add={@reliefs.size < max_rules}
    on.add={change(it => it.push(Relief { name: "New {kind.name}", amount: 1000 * dollar }))}
  >
    for at, relief in @reliefs key at {
      <ReliefFields
        relief={relief}
        on.edit={change(it => it[at] = value)}
        on.remove={change(it => _ = it.remove(at))}
      />
    }
  </Group>
}

view Bands() {
  live top = law.rules.schedule.top()
  live next_start = @top.from + new_band_gap

  fn add_band() {
    (from, rate) = (@next_start, min(@top.rate + 5 * percent, full_rate))
    law.change(it => it.schedule.add_top(from, rate))
  }

  <Group
    title="Tax bands"
    hint="Each rate touches only the taxable income in its band."
    add_label="Add a band"
    can_add={law.rules.schedule.bands.size < max_bands and @next_start < max_cents}
    on.add={add_band()}
  >
    for at in 0..law.rules.schedule.bands.size {
      <BandFields
        schedule={law.rules.schedule}
        at={at}
        on.edit={law.change(it => it.schedule = value)}
      />
    }
  </Group>
}

view Contributions() {
  <Group
    title="Contributions"
    hint="These are charged on salary and bonus, up to a cap."
    add_label="Add a contribution"
    can_add={law.rules.contributions.size < max_rules}
    on.add={law.change(it => it.contributions.push(new_contribution))}
  >
    for at, contribution in law.rules.contributions key at {
      <ContributionFields
        rule={contribution}
        on.edit={law.change(it => it.contributions[at] = value)}
        on.remove={law.change(it => _ = it.contributions.remove(at))}
      />
    }
  </Group>
}

view Group(title: Str, hint: Str, add_label: Str, can_add: Bool, on.add, children: view()) {
  <section>
    <div>
      <h3>{title}</h3>
      <p class="note">{hint}</p>
    </div>
    children()
    <button class="small ghost add" disabled={not can_add} on.click={on.add()}>
      <Icon name={icons.plus}/>
      {add_label}
    </button>
  </section>
}
