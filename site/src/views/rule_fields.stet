// The fields for one rule. Each view sends the whole rule, as it is after an edit.
import ../notation { dollars }
import ../rules/bands { Band, Schedule }
import ../rules/reliefs { Relief, max_relief }
import ../rules/system { Contribution }
import ./buttons { RemoveButton }
import ./name_field { NameField }
import ./number_field { NumberField }

pub view BandFields(schedule: Schedule, at: Int, on.edit: Schedule) {
  fn send(make_change: fn(edit Schedule) -> Bool) {
    var edited = schedule
    if make_change(edit edited) { on.edit(edited) }
  }

  <div class="band">
    band = schedule.bands.get(at) else return
    name = "Band {at + 1}"
    <NumberField
      label="{name} rate"
      unit={:percent}
      number={band.rate}
      on.enter={send(it => it.set_rate(at, value))}
    />
    <span class="note">"from"</span>
    if at == 0 {
      <span class="note">"the first dollar"</span>
    } else {
      <NumberField
        label="{name} start"
        number={band.from}
        least={schedule.bands[at - 1].from + 1}
        most={band.to - 1}
        on.enter={send(it => it.move_start(at, value))}
      />
      <RemoveButton name={name} on.remove={send(it => it.remove(at))}/>
    }
  </div>
}

pub view ContributionFields(rule: Contribution, on.edit: Contribution, on.remove) {
  fn send(band: Band) { on.edit(Contribution { ..rule, band }) }

  <div class="rule">
    <div class="heading">
      <NameField name={rule.name} on.rename={on.edit(Contribution { ..rule, name: value })}/>
      <RemoveButton name={rule.name} on.remove={on.remove()}/>
    </div>
    <label>
      "On pay from"
      <NumberField
        label="{rule.name} start"
        number={rule.band.from}
        most={rule.band.to - 1}
        on.enter={send(Band { ..rule.band, from: value })}
      />
    </label>
    <label>
      "Up to a cap of"
      <NumberField
        label="{rule.name} cap"
        number={rule.band.to}
        least={rule.band.from + 1}
        on.enter={send(Band { ..rule.band, to: value })}
      />
    </label>
    <label>
      "Rate"
      <NumberField
        label="{rule.name} rate"
        unit={:percent}
        number={rule.band.rate}
        on.enter={send(Band { ..rule.band, rate: value })}
      />
    </label>
    <p class="note aside">"It costs {dollars(rule.band.charge(rule.band.to))} at most."</p>
  </div>
}

pub view ReliefFields(relief: Relief, on.edit: Relief, on.remove) {
  <div class="rule">
    <div class="heading">
      <NameField name={relief.name} on.rename={on.edit(Relief { ..relief, name: value })}/>
      <RemoveButton name={relief.name} on.remove={on.remove()}/>
    </div>
    <label>
      "Amount"
      <NumberField
        label="{relief.name} amount"
        number={relief.amount}
        most={max_relief}
        on.enter={on.edit(Relief { ..relief, amount: value })}
      />
    </label>
    <label class="aside">
      <input
        type="checkbox"
        aria-label="{relief.name} for each child"
        checked={relief.is_per_child}
        on.change={on.edit(Relief { ..relief, is_per_child: checked })}
      />
      "For each child"
    </label>
    <WithdrawalFields relief={relief} on.edit={on.edit(value)}/>
  </div>
}

view WithdrawalFields(relief: Relief, on.edit: Relief) {
  <label>
    "As income rises"
    <select
      aria-label="{relief.name} as income rises"
      value={relief.withdrawal}
      on.change={on.edit(Relief { ..relief, withdrawal: value })}
    >
      <option value="stays">"It stays"</option>
      <option value="fades">"It fades"</option>
      <option value="stops">"It stops"</option>
    </select>
  </label>
  if relief.withdrawal != :stays {
    <label>
      "Over a limit of"
      <NumberField
        label="{relief.name} limit"
        number={relief.limit}
        on.enter={on.edit(Relief { ..relief, limit: value })}
      />
    </label>
  }
  if relief.withdrawal == :fades {
    <label>
      "Fade rate"
      <NumberField
        label="{relief.name} fade rate"
        unit={:percent}
        number={relief.fade_rate}
        on.enter={on.edit(Relief { ..relief, fade_rate: value })}
      />
    </label>
    <p class="note aside">"of income over the limit"</p>
  }
}
