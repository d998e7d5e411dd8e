// The tax system that's in force on the page. It's saved, and each change can be undone.
import storage
import extra/undo
import widgets/toasts
import ../rules/countries { Country, country_of }
import ../rules/system { System }

var history = undo.History<System>.new()
live saved = storage.slot("rules", Country.cliffland.system(), on.outside_change: @history.clear())

pub live rules = @saved.value
pub live country = country_of(@rules)
pub live can_undo = @history.can_undo()
pub live can_redo = @history.can_redo()

// A frozen tab misses the others' saves. An edit that's made there is to rules that have since
// changed, so it mustn't be saved over them.
fn check_up_to_date() -> Bool {
  shown = copy @rules
  @saved.read_again()
  if @rules == shown { return true }
  toasts.show("The rules were changed in another tab, so that wasn't done. They're now up to date.")
  false
}

pub fn change(make_change: fn(edit System)) -> ignorable Bool {
  if not check_up_to_date() { return false }
  var next = copy @rules
  @history.change(edit next, make_change)
  @saved.set(next)
  true
}

pub fn step_back() {
  if not check_up_to_date() { return }
  var next = copy @rules
  if @history.undo(edit next) { @saved.set(next) }
}

pub fn step_forward() {
  if not check_up_to_date() { return }
  var next = copy @rules
  if @history.redo(edit next) { @saved.set(next) }
}
