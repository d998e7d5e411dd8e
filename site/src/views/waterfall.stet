import ../charts/scale { Scale }
import ../charts/bars { bars_to_show }
import ../notation { exact_dollars, signed_dollars }
import ../rules/money { Cents }
import ../rules/payslip { Source, Worker }
import ../wording { title_of, working_of }

pub table color_of(source: Source) -> Literal {
  :bonus           => "var(--salary)"
  :pension(_)      => "var(--pension)"
  :tax(_)          => "var(--tax)"
  :contribution(_) => "var(--contribution)"
  :credit(_)       => "var(--credit)"
}

pub view Waterfall(worker: Worker, salary: Cents) {
  live slip = worker.payslip(salary)
  live shown = bars_to_show(@slip, worker.children)
  live axis = Scale.around(@shown.map(bar => bar.to) + [salary])

  <section class="card" id="waterfall">
    <h2>"Where it goes"</h2>
    <ol>
      <li class="total">
        <span class="title">"Salary"</span>
        <Track axis={@axis} from={0} to={salary} color="var(--salary)"/>
        <span class="amount">{exact_dollars(salary)}</span>
      </li>
      for at, bar in @shown key at {
        <li class.gone={bar.change() == 0}>
          <span>
            <span class="title">{title_of(bar.source)}</span>
            <small>{working_of(bar.source, worker, salary)}</small>
          </span>
          <Track axis={@axis} from={bar.from} to={bar.to} color={color_of(bar.source)}/>
          <span class="amount">{signed_dollars(bar.change())}</span>
        </li>
      }
      <li class="total">
        <span class="title">"Take-home"</span>
        <Track axis={@axis} from={0} to={@slip.take_home} color="var(--kept)"/>
        <span class="amount">{exact_dollars(@slip.take_home)}</span>
      </li>
    </ol>
  </section>
}

view Track(axis: Scale, from: Int, to: Int, color: Literal) {
  <span class="track" aria-hidden="true">
    <span class="thread" style.left="{axis.place(to)}%"></span>
    <span
      class="bar"
      style.left="{axis.place(min(from, to))}%"
      style.width="{axis.length((to - from).abs())}%"
      style.background-color={color}
    ></span>
  </span>
}
