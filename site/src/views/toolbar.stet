import icons { Icon }
import widgets/dialog
import widgets/menus
import ../rules/countries { Country }
import ../state/law

action move_to(country: Country) {
  skip if running

  if await may_replace_rules("{country.title}'s") { law.adopt(country.system()) }
}

// Undo doesn't outlast a reload, so someone's own rules aren't replaced without asking.
fn may_replace_rules(others: Str) -> Bool {
  law.country is not none
    or await dialog.confirm(
      "Replace your own rules with {others}?",
      accept: "Replace",
      decline: "Keep mine",
      is_destructive: true,
    )
}

pub view Toolbar(edit is_editing: Bool) {
  <div class="row">
    <menus.Select aria-label="Tax system">
      view label() {
        <Icon name={icons.landmark}/>
        {law.country?.title else "Your own rules"}
      }
      for country in Country.all {
        <menus.Option
          selected={law.country == country}
          aria-label={country.title}
          on.click={move_to(country)}
        >
          <span><b>{country.title}</b> <br/> <span class="note">{country.summary}</span></span>
        </menus.Option>
      }
    </menus.Select>
    <button
      class="primary"
      id="edit-rules"
      aria-expanded={@is_editing}
      on.click={@is_editing = not @is_editing}
    >
      <Icon name={icons.sliders_horizontal}/>
      "Edit the rules"
    </button>
  </div>
}
