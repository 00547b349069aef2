// The bench for a key round.
import icons { Icon }

import ../parts/actions { Actions }
import ../parts/sheet { Sheet }
import ../rules/key { Lead, Place, leads_of, way_to }
import ../rules/keying { Keying }
import ../rules/plants { Plant }
import ../session
import ../wording

pub view KeyRound(round: Keying) {
  <div class="bench">
    <header>
      <p class="eyebrow">"Round {session.round_number} · Key it out"</p>
      <h2 id="question" tabindex="-1">"Which plant is this sprig from?"</h2>
      <p class="muted">
        if session.stage == :open {
          "At each couplet, take the lead that fits."
        } else {
          <span>"Drawn after " <PlantName plant={round.plant}/></span>
        }
      </p>
    </header>
    <Sheet sprig={round.specimen.sprig}/>
    <div class="panel">
      match session.stage {
        :open => {
          <Choice place={round.place()}/>
          <Trail taken={round.taken}/>
        }
        :checked | :shown => <Answer plant={round.plant}/>
      }
      <Actions is_ready={round.is_ready()}/>
    </div>
  </div>
}

view PlantName(plant: Plant) {
  "{plant.common_name}, " <i>{plant.latin_name}</i>
}

// This isn't told which plant was drawn, so it can't give that away.
view Choice(place: Place) {
  <div id="couplet" role="group" aria-labelledby="place" tabindex="-1">
    match place {
      :couplet(couplet) => {
        <h3 id="place">"Couplet {couplet}"</h3>
        for lead in leads_of(couplet) key lead {
          <button class="lead" on.click={session.follow(lead.side)}>{wording.lead(lead)}</button>
        }
      }
      :plant(plant) => {
        <h3 id="place">"You've reached " <PlantName plant={plant}/></h3>
        <p class="hint">"Check it, or go back and take another lead."</p>
      }
    }
  </div>
}

view Trail(taken: [Lead]) {
  <section class="trail">
    <header>
      <h3>"Leads taken"</h3>
      <button disabled={taken.is_empty()} on.click={session.go_back()}>
        <Icon name={icons.undo_2}/>"Back"
      </button>
    </header>
    if taken.is_empty() { <p class="hint">"None yet."</p> } else { <Way leads={taken}/> }
  </section>
}

view Way(leads: [Lead]) {
  <ol class="way">
    for lead in leads key lead {
      <li><b>{lead.couplet}</b> " " <span>{wording.lead(lead)}</span></li>
    }
  </ol>
}

view Answer(plant: Plant) {
  <p id="verdict" class="verdict" role="status">"This is {plant.common_name}."</p>
  <section class="right-way">
    <h3>"The right way to {plant.common_name}"</h3>
    <Way leads={way_to(plant)}/>
  </section>
}
