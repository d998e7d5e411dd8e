// Replaces the whole tax system, and for a link the entries too. Undo doesn't outlast a reload or
// cover the entries, so someone who has either of their own is asked first. `dialog.confirm` can't
// do that, since it takes a pasted link for a "no".
import ../rules/system { System }
import ./law
import ./pay { Entries }

pub data Proposal { whose: Text, rules: System, entries: Entries? = none }

// `at_stake` names what the person would lose.
pub data Question { proposal: Proposal, at_stake: Text }

pub var waiting: Question? = none

pub fn propose(proposal: Proposal) {
  var own = List<Text>()
  if law.country is none and proposal.rules != law.rules { own.push("rules") }
  if proposal.entries is some(entries) and pay.would_be_lost_to(entries) { own.push("entries") }
  @waiting = Question { proposal, at_stake: own.join(" and ") }
  if own.is_empty() { accept() }
}

pub fn accept() {
  Question { proposal, .. } = @waiting.take() else return
  if not law.change(it => it = proposal.rules) { return }
  if proposal.entries is some(entries) { pay.set_entries(entries) }
}

pub fn decline() { @waiting = none }
