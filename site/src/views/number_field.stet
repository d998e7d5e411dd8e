import widgets/toasts
import ../notation { Unit, has_unclear_comma }
import ../rules/money { full_rate, max_cents }

// A field for an amount or a rate, which only ever sends a number that's within its limits. An edit
// sends `on.begin`, then `on.preview` at each key, and ends with `on.enter` or `on.abandon`.
// `why_no_more` is added to the refusal of a number that's over `most`.
pub view NumberField(
  label: Str,
  number: Int?,
  unit: Unit = :dollars,
  least: Int = 0,
  most: Int = max_cents,
  why_no_more: Str = "",
  on.begin,
  on.preview: Int,
  on.enter: Int,
  on.abandon,
) {
  var typed: Text? = none
  var previewed: Int? = none

  live highest = if unit == :percent { full_rate } else { most }
  live is_wrong = @typed is some(text) and not text.is_blank() and accepted(text) is none

  // If a row is removed, its field may go to the next row, which mustn't get what was being typed.
  task forget_typing {
    restart on label

    @typed = none
  }

  // A finger on the curves, or another tab, can change the number without taking the focus.
  task give_way {
    restart on number

    if number is none or number != @previewed { @typed = none }
  }

  fn accepted(text: Str) -> Int? {
    entered = try unit.read(text)
    if least <= entered <= @highest { entered } else { none }
  }

  fn type_in(text: Str) {
    if @typed is none { on.begin() }
    @typed = text
    entered = accepted(text) else return
    @previewed = entered
    on.preview(entered)
  }

  fn finish() {
    text = @typed.take() else return
    if accepted(text) is some(entered) { return on.enter(entered) }
    on.abandon()
    if text.is_blank() { return }
    toasts.show("“{text}” wasn't used. {why_refused(text)}")
  }

  fn why_refused(text: Str) -> Text {
    if unit == :dollars and has_unclear_comma(text) {
      return "Commas are for thousands, and cents take a point."
    }

    limits = "from {unit.write(least)} to {unit.write(@highest)}"
    refusal = "{label} takes a number {limits}, with up to two decimals."
    is_over = unit.read(text) is some(entered) and entered > @highest
    if is_over and not why_no_more.is_empty() { "{refusal} {why_no_more}" } else { refusal }
  }

  <span class="input">
    if unit == :dollars { <span aria-hidden="true">"$"</span> }
    <input
      aria-label={label}
      aria-invalid={@is_wrong}
      inputmode="decimal"
      autocomplete="off"
      value={@typed else number.map(it => unit.digits(it)) else ""}
      on.input={type_in(value)}
      on.blur={finish()}
      on.keydown.enter={finish()}
      on.change={finish()}
      on.keydown.escape={if @typed.take() is not none { on.abandon() }}
    />
    if unit == :percent { <span aria-hidden="true">"%"</span> }
  </span>
}

// The page follows this field at each key. If the edit is abandoned, it goes back to how it was, so
// that a refused "101" doesn't leave "10" behind.
pub view LiveField(
  label: Str,
  number: Int,
  unit: Unit = :dollars,
  least: Int = 0,
  most: Int = max_cents,
  why_no_more: Str = "",
  on.enter: Int,
) {
  var before = number

  <NumberField
    label={label}
    number={number}
    unit={unit}
    least={least}
    most={most}
    why_no_more={why_no_more}
    on.begin={@before = number}
    on.preview={on.enter(value)}
    on.abandon={on.enter(@before)}
  />
}
