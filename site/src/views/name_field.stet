// A field for the name of a rule or an offer.
import unicode
import ../rules/system { max_name_length }

pub view NameField(name: Text, on.rename: Text) {
  var typed: Text? = none

  // As with a number, the next row mustn't get what was being typed if this one is removed.
  task forget_typing {
    restart on name

    @typed = none
  }

  fn finish() {
    trimmed = unicode.trim(@typed.take() else return)
    if not trimmed.is_empty() { on.rename(trimmed) }
  }

  <input
    class="name"
    aria-label="Rename {name}"
    maxlength={max_name_length}
    value={@typed else name}
    on.input={@typed = value}
    on.blur={finish()}
    on.change={finish()}
  />
}
