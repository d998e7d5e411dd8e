// Buttons that have to allow for the page changing under the pointer.
import icons { Icon }

// Use this for any button that acts on a figure that it shows. A click first ends what's being
// typed (./presses), which may draw the page again with another figure. A plain button would then
// act on that one. With the key, the button that was pressed is replaced and keeps its own figure.
pub view FigureButton<T: Key + Owned + Copy>(figure: T, children: view(), ...button) {
  <button key={figure} ...>children()</button>
}

// The next row moves up under the pointer, so a double click would otherwise remove that too.
pub view RemoveButton(name: Str, on.remove) {
  <button
    class="ghost icon"
    aria-label="Remove {name}"
    on.click={if event.click_count <= 1 { on.remove() }}
  >
    <Icon name={icons.trash_2}/>
  </button>
}
