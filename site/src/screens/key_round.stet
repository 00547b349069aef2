// The bench for a key round.
import icons { Icon }

import ../parts/actions { Actions }
import ../parts/lesson { Marks, RightName }
import ../parts/round_text { Heading, PlantName, Verdict }
import ../parts/sheet { Sheet }
import ../rules/description { Description }
import ../rules/key { Lead, Place, leads_of, way_to }
import ../rules/keying { Keying }
import ../rules/plants { Plant }
import ../rules/specimen { Specimen }
import ../session
import ../wording

pub view KeyRound(round: Keying) {
  <div class="bench">
    <Heading kind="Key it out" question="Which plant is this sprig from?">
      <p class="muted">
        if session.stage == :open {
          "At each couplet, take the lead that fits."
        } else {
          <span>"Drawn after " <PlantName plant={round.plant}/></span>
        }
      </p>
    </Heading>
    <Sheet sprig={round.specimen.sprig}/>
    <div class="panel">
      match session.stage {
        :open => {
          <Choice place={round.place()}/>
          <Trail taken={round.taken}/>
        }
        :checked => <Outcome round={round}/>
        :shown => {
          <Verdict>"This is {round.plant.common_name}."</Verdict>
          <RightWay plant={round.plant}/>
        }
      }
      <Actions is_ready={round.is_ready()}/>
    </div>
  </div>
}

// This isn't told which plant was drawn, so it can't give that away.
view Choice(place: Place) {
  <div id="couplet" role="group" aria-labelledby="place" tabindex="-1">
    match place {
      :couplet(couplet) => {
        <h3 id="place">"Couplet {couplet}"</h3>
        for lead in leads_of(couplet) key lead {
          <button class="lead" on.click={session.follow(lead.side)}>{wording.lead(lead)}</button>
        }
        <p class="hint">"If neither lead fits, go back, or press \"I don't know\"."</p>
      }
      :plant(plant) => {
        <h3 id="place">"You've reached " <PlantName plant={plant}/></h3>
        <p class="hint">"Check it, or go back and take another lead."</p>
      }
    }
  </div>
}

view Trail(taken: [Lead]) {
  <section class="trail">
    <header>
      <h3>"Leads taken"</h3>
      <button disabled={taken.is_empty()} on.click={session.go_back()}>
        <Icon name={icons.undo_2}/>"Back"
      </button>
    </header>
    if taken.is_empty() { <p class="hint">"None yet."</p> } else { <Way leads={taken}/> }
  </section>
}

view Way(leads: [Lead], wrong: Lead? = none) {
  <ol class="way">
    for lead in leads key lead {
      <li class.wrong={lead == wrong}>
        <b>{lead.couplet}</b> " " <span class="wording">{wording.lead(lead)}</span>
        if lead == wrong {
          <span class="cross" role="img" aria-label="Wrong"><Icon name={icons.x}/></span>
        }
      </li>
    }
  </ol>
}

view Outcome(round: Keying) {
  <Verdict>
    if round.is_right() {
      "That's right: this is {round.plant.common_name}."
    } else {
      "That's not the plant: this is {round.plant.common_name}."
    }
  </Verdict>
  if round.first_wrong_lead() is some(wrong) { <Mistake round={round} wrong={wrong}/> }
  <RightWay plant={round.plant}/>
  if not round.is_right() and round.place() is :plant(reached) {
    <section class="reached">
      <h3>"You reached " <PlantName plant={reached}/></h3>
      <Sheet sprig={Specimen.typical(reached).sprig}/>
    </section>
  }
}

// A lead of one word gets that word's card, as in a naming round.
view Mistake(round: Keying, wrong: Lead) {
  live sprig = round.specimen.sprig

  <section class="her-way">
    <h3>"Your way"</h3>
    <Way leads={round.taken} wrong={wrong}/>
    if round.misused_word() is some(word) {
      <Marks marked={Description.of([word])} sprig={@sprig} maker={:page}/>
    } else {
      <RightName sprig={@sprig} feature={wrong.feature()}/>
    }
  </section>
}

view RightWay(plant: Plant) {
  <section class="right-way">
    <h3>"The right way to {plant.common_name}"</h3>
    <Way leads={way_to(plant)}/>
  </section>
}
