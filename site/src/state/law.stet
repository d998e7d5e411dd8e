// The tax system that's in force on the page. It's saved, and each change can be undone.
import storage
import extra/undo
import ../rules/countries { Country, country_of }
import ../rules/system { System }

var history = undo.History<System>.new()
live saved = storage.slot("rules", Country.cliffland.system(), on.outside_change: @history.clear())

pub live rules = @saved.value
pub live country = country_of(@rules)
pub live can_undo = @history.can_undo()
pub live can_redo = @history.can_redo()

pub fn change(make_change: fn(edit System)) {
  var next = copy @rules
  @history.change(edit next, make_change)
  @saved.set(next)
}

pub fn step_back() {
  var next = copy @rules
  if @history.undo(edit next) { @saved.set(next) }
}

pub fn step_forward() {
  var next = copy @rules
  if @history.redo(edit next) { @saved.set(next) }
}
