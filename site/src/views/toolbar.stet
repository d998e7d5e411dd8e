import icons { Icon }
import widgets/dialog
import widgets/menus
import ../rules/countries { Country }
import ../state/adoption { Proposal }
import ../state/law
import ../state/sharing

fn move_to(country: Country) {
  adoption.propose(Proposal { whose: "{country.title}'s", rules: country.system() })
}

pub view Toolbar(is_editing: Bool, on.toggle) {
  <div class="row">
    <menus.Select class="system" aria-label="Tax system">
      view label() {
        <Icon name={icons.landmark}/>
        <span class="chosen">{law.country?.title else "Your own rules"}</span>
      }
      for country in Country.all {
        <menus.Option
          selected={law.country == country}
          aria-label={country.title}
          on.click={move_to(country)}
        >
          <span class="country">
            <b>{country.title}</b> <br/> <span class="note">{country.summary}</span>
          </span>
        </menus.Option>
      }
    </menus.Select>
    <button
      class="icon"
      aria-label="Copy a link"
      data-tip="Copy a link to this"
      on.click={sharing.copy_link()}
    >
      <Icon name={icons.link}/>
    </button>
    <button class="primary" id="edit-rules" aria-expanded={is_editing} on.click={on.toggle()}>
      <Icon name={icons.sliders_horizontal}/>
      "Edit the rules"
    </button>
  </div>
}

pub view ReplaceDialog() {
  question = adoption.waiting else return

  <dialog.AlertDialog
    class="confirm"
    aria-labelledby="replace-question"
    on.close={adoption.decline()}
  >
    <h2 id="replace-question">
      "Replace your own {question.at_stake} with {question.proposal.whose}?"
    </h2>
    <div class="confirm-buttons">
      <button on.click={adoption.decline()}>"Keep mine"</button>
      <button class="danger" on.click={adoption.accept()}>"Replace"</button>
    </div>
  </dialog.AlertDialog>
}
