import site
import storage
import widgets/toasts
import widgets/tooltips
import ./notation { dollars }
import ./rules/money { Cents }
import ./state/pay
import ./views/band_ladder { BandLadder }
import ./views/calculator { Calculator }
import ./views/editor { Editor }
import ./views/landscape { Landscape }
import ./views/offers { Offers }
import ./views/presses { Presses }
import ./views/raise_breakdown { RaiseBreakdown }
import ./views/toolbar { ReplaceDialog, Toolbar }
import ./views/trap_list { TrapList }
import ./views/waterfall { Waterfall }

const config = site.Config { base: "./" }

view Page() {
  // The rules stay open through a reload, so that the page comes back scrolled to the same place.
  live editing = storage.slot("editing", false, area: :session)
  live is_editing = @editing.value

  fn close_editor() {
    @editing.set(false)
    Window.focus("edit-rules")
  }

  <div class="page" class.editing={@is_editing}>
    <header class="masthead">
      <hgroup>
        <h1>"From Gross to Take-Home"</h1>
        <p>"Where a salary goes, and where a raise leaves less in hand. The taxes are invented."</p>
      </hgroup>
      <Toolbar is_editing={@is_editing} on.toggle={@editing.set(not @is_editing)}/>
    </header>
    if @is_editing { <Editor on.close={close_editor()}/> }
    <main>
      <Calculator/>
      if pay.salary is some(salary) { <Results salary={salary}/> } else { <OutOfReach/> }
      <Offers/>
    </main>
    <ReplaceDialog/>
    <Presses/>
    <toasts.ToastList/>
    <tooltips.Tooltips/>
  </div>
}

view Results(salary: Cents) {
  <div class="results">
    <Landscape salary={salary}/>
    <Waterfall worker={pay.worker} salary={salary}/>
  </div>
  <div class="details">
    <RaiseBreakdown worker={pay.worker} salary={salary} raise={pay.entries.raise}/>
    <TrapList/>
    <BandLadder worker={pay.worker} salary={salary}/>
  </div>
}

view OutOfReach() {
  live terms = if pay.worker.bonus > 0 { "pension and bonus" } else { "pension" }

  <section class="empty" role="status">
    <h2>"That's out of reach"</h2>
    <p>
      "With these rules and this {@terms}, no salary in whole dollars up to {dollars(pay.worker.top_salary())} takes home that much."
    </p>
    <button on.click={pay.go_to_best_salary()}>"Show the salary that takes home the most"</button>
  </section>
}
