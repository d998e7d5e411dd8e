// Puts the rules and the entries in a link. They go after the "#", which no server is sent.
import browser
import codec
import json { Json }
import router
import widgets/toasts
import ../rules/system { System }
import ./adoption { Proposal }
import ./law
import ./pay { Entries }

data Shared { rules: System, entries: Entries }
Shared is Json

pub action copy_link() {
  skip if running

  code = codec.base64_url(json.encode(Shared { rules: law.rules, entries: pay.entries }))
  if await Clipboard.write("{window.location.origin}{window.location.pathname}#{code}") {
    toasts.show("The link is copied. It has these rules, your job's terms and your children.")
  } else {
    toasts.show("This browser wouldn't copy the link.", kind: :error)
  }
}

fn read_link(code: Str) -> Shared? {
  bytes = try codec.from_base64(code)
  var sent = try json.try_decode<Shared>(try bytes.utf8())
  sent.rules.shorten_names()
  sent
}

task open_link {
  restart on router.fragment()

  code = router.fragment()
  if code.is_empty() { return }
  if read_link(code) is some(sent) {
    adoption.propose(Proposal { whose: "the link's", rules: sent.rules, entries: sent.entries })
  } else {
    toasts.show("That link is damaged, so nothing was changed.", kind: :error)
  }

  // Otherwise a reload would open the link again, over whatever had been changed since.
  router.replace("#")
}
