import site
import widgets/dialog
import widgets/tabs

import ./parts/double_click
import ./screens/explore { Explore }
import ./screens/glossary_page { GlossaryPage }
import ./screens/key_page { KeyPage }
import ./screens/key_round { KeyRound }
import ./screens/meanings { Meanings }
import ./screens/naming_round { NamingRound }
import ./screens/shaping_round { ShapingRound }
import ./session

const config = site.Config { base: "./" }

// The notebook is wiped only once she has said that she's sure.
claim before session.start_afresh() { dialog.confirm returned true }

table Screen | label: Str {
  practise   | "Practise"
  key        | "Key"
  meanings   | "Your meanings"
  glossary   | "Glossary"
  explore    | "Explore"
}

var screen = Screen.practise

view Page() {
  <div class="page" on.pointerup={double_click.note_release(event)}>
    <header class="masthead">
      <h1>"Leaves " <em>"from their descriptions"</em></h1>
      <tabs.Tabs
        id="screens"
        aria-label="Screens"
        items={Screen.all}
        selected={@screen}
        on.select={@screen = value}
      >
        view label(tab) { {tab.label} }
      </tabs.Tabs>
    </header>
    <main>
      <tabs.Panel id="screens">
        match @screen {
          :practise => match session.round {
            :shaping(round) => <ShapingRound key={session.round_number} round={round}/>
            :naming(round) => <NamingRound key={session.round_number} round={round}/>
            :keying(round) => <KeyRound key={session.round_number} round={round}/>
          }
          :key => <KeyPage notebook={session.notebook} on.practise={@screen = :practise}/>
          :meanings => <Meanings notebook={session.notebook} on.practise={@screen = :practise}/>
          :glossary => <GlossaryPage/>
          :explore => <Explore/>
        }
      </tabs.Panel>
    </main>
    <dialog.ConfirmDialog/>
  </div>
}
