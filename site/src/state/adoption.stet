// Replaces the whole tax system. Undo doesn't outlast a reload, so someone who has made rules of
// their own is asked first. `dialog.confirm` can't do that, since it takes a pasted link for a
// "no".
import ../rules/system { System }
import ./law
import ./pay { Entries }

pub data Proposal { whose: Text, rules: System, entries: Entries? = none }

pub var waiting: Proposal? = none

pub fn propose(proposal: Proposal) {
  @waiting = proposal
  if law.country is not none or proposal.rules == law.rules { accept() }
}

pub fn accept() {
  proposal = @waiting.take() else return
  if not law.change(it => it = proposal.rules) { return }
  if proposal.entries is some(entries) { pay.set_entries(entries) }
}

pub fn decline() { @waiting = none }
