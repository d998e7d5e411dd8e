// A click on a button first ends what's being typed, and only then does the button's own work.
import browser

// The page is drawn again between the two. So a button that acts on a figure that it shows needs
// that figure as its `key`, or it would act on the new one.
pub view Presses() {
  task listen {
    document.on_click(event => leave_field(event), capture: true)
  }
}

fn leave_field(click: Event) {
  button = pressed_while_typing(click) else return
  button.focus(focus_visible: false, prevent_scroll: true)
}

fn pressed_while_typing(event: Event) -> Element? {
  focused = try document.active_element
  if not focused.matches("input:not([type=checkbox])") { return none }
  event.target_element?.closest("button")
}
