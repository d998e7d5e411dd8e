import ../charts/scale { Scale }
import ../charts/steps { steps_to_show }
import ../notation { exact_dollars, signed_dollars }
import ../rules/money { Cents }
import ../rules/payslip { Source, Worker }
import ../wording { title_of, working_of }

pub table color_of(source: Source) -> Literal {
  :bonus           => "var(--salary)"
  :pension(_)      => "var(--pension)"
  :tax(_)          => "var(--tax)"
  :contribution(_) => "var(--contribution)"
  :credit(_)       => "var(--credit)"
}

pub view Waterfall(worker: Worker, salary: Cents) {
  live slip = worker.payslip(salary)
  live shown = steps_to_show(@slip, worker.children)
  live axis = Scale.around(@shown.map(step => step.to) + [salary])

  <section class="card" id="waterfall">
    <h2>"Where it goes"</h2>
    <ol>
      <li class="total">
        <span class="title">"Salary"</span>
        <Bar axis={@axis} from={0} to={salary} color="var(--salary)"/>
        <span class="amount">{exact_dollars(salary)}</span>
      </li>
      for at, step in @shown key at {
        <li class.gone={step.change() == 0}>
          <span>
            <span class="title">{title_of(step.source)}</span>
            <small>{working_of(step.source, worker, salary)}</small>
          </span>
          <Bar axis={@axis} from={step.from} to={step.to} color={color_of(step.source)}/>
          <span class="amount">{signed_dollars(step.change())}</span>
        </li>
      }
      <li class="total">
        <span class="title">"Take-home"</span>
        <Bar axis={@axis} from={0} to={@slip.take_home} color="var(--kept)"/>
        <span class="amount">{exact_dollars(@slip.take_home)}</span>
      </li>
    </ol>
  </section>
}

view Bar(axis: Scale, from: Int, to: Int, color: Literal) {
  <span class="track" aria-hidden="true">
    <span class="thread" style.left="{axis.place(to)}%"></span>
    <span
      class="bar"
      style.left="{axis.place(min(from, to))}%"
      style.width="{axis.length((to - from).abs())}%"
      style.background-color={color}
    ></span>
  </span>
}
