// One click or tap on a button first ends what's being typed, and then does the button's own work.
// A browser would leave the field at the press, and what that changes can move the button from
// under the pointer. So the field keeps the focus until the click.
import browser

// The page is drawn again before the button's work. So a button that acts on a figure that it shows
// has to be a FigureButton (./buttons).
pub view Presses() {
  task listen {
    document.on_mousedown(event => stay_in_field(event), capture: true)
    document.on_click(event => leave_field(event), capture: true)
  }
}

fn stay_in_field(press: Event) {
  if pressed_while_typing(press) is not none { press.prevent_default() }
}

fn leave_field(click: Event) {
  button = pressed_while_typing(click) else return
  button.focus(focus_visible: false, prevent_scroll: true)
}

fn pressed_while_typing(event: Event) -> Element? {
  focused = try document.active_element
  if not focused.matches("input:not([type=checkbox])") { return none }
  event.target_element?.closest("button, label:has([type=checkbox])")
}
