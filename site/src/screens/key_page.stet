// The key, set out as a flora would.
import icons { Icon }
import widgets/dialog

import ../parts/entry { Entry }
import ../rules/glossary { Term }
import ../rules/key { Lead, couplets, leads_of }
import ../rules/notebook { Notebook }
import ../rules/plants { Plant }
import ../session
import ../wording

pub view KeyPage(notebook: Notebook, on.practise) {
  var looked_up: Term? = none
  live ticked_count = Plant.all.size - notebook.unticked().size

  <div class="key">
    <header>
      <h2>"Key to the twenty plants"</h2>
      <p class="tally">"{@ticked_count} of {Plant.all.size} keyed out"</p>
      <button
        class="primary"
        on.click={
          session.key_out_a_sprig()
          on.practise()
        }
      >
        "Key out a sprig"
      </button>
    </header>
    <p class="muted">
      "Start at 1. Take the lead that fits your sprig, and go where it says. Choose any word to see its picture and ranges."
    </p>
    <p class="caution">"A plant that isn't among these twenty may still key out as one of them."</p>
    <ol class="couplets">
      for couplet in couplets {
        <li id="couplet-{couplet}">
          <b class="couplet-number">{couplet}</b>
          for lead in leads_of(couplet) key lead.side {
            <PrintedLead lead={lead} ticked={notebook.ticked} on.look_up={@looked_up = value}/>
          }
        </li>
      }
    </ol>
    // A dialog leaves the page where it was, and hands the focus back to the word.
    if @looked_up is some(term) {
      <dialog.Dialog aria-label={term.name} on.close={@looked_up = none}>
        <div class="looked-up">
          <Entry term={term}/>
          <button on.click={@looked_up = none}>"Close"</button>
        </div>
      </dialog.Dialog>
    }
  </div>
}

view PrintedLead(lead: Lead, ticked: [Plant], on.look_up: Term) {
  <p class="lead">
    <span class="wording">
      {wording.subject(lead.feature())}
      for at, word in lead.words() key at {
        {wording.joint(at, lead.words().size)}
        <button class="link" aria-haspopup="dialog" on.click={on.look_up(word)}>{word.name}</button>
      }
    </span>
    match lead.goes_to() {
      :couplet(next) => <b class="goes-to"><span class="sr-only">"go to "</span>{next}</b>
      :plant(plant) => <span class="goes-to" class.ticked={ticked.has(plant)}>
        if ticked.has(plant) {
          <span class="tick" role="img" aria-label="Keyed out"><Icon name={icons.check}/></span>
        }
        <b class="plant">{plant.common_name}</b> " " <i>{plant.latin_name}</i>
      </span>
    }
  </p>
}
