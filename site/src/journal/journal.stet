// The birdwatcher's journal, beside the stage.
import widgets/tabs
import ../game
import ../watching { Section }
import ../words
import ./challenge_list { ChallengeList }
import ./counts { Counts }
import ./diary { Diary }
import ./family_list { FamilyList }
import ./neighborhood_list { NeighborhoodList }
import ./pair_card { AwaitedCard, PairCard }

pub view Journal() {
  <aside class="journal" aria-label="Journal">
    <header>
      <h2>
        if game.colony.year == 0 { "Before the birds" } else { "Year {game.colony.year}" }
      </h2>
      <p class="total">"{words.pairs(game.residents.size)} nesting"</p>
    </header>
    <Counts/>
    <tabs.Tabs
      id="sections"
      aria-label="Sections"
      items={Section.all}
      selected={watching.section}
      on.select={watching.turn_to(value)}
    >
      view label(section) { {section.label} }
    </tabs.Tabs>
    <tabs.Panel id="sections">
      match watching.section {
        :challenges => <ChallengeList/>
        :diary => <Diary/>
        :families => if watching.followed is some(pair) {
          <PairCard pair={pair}/>
        } else if watching.awaited is some(pair) {
          <AwaitedCard pair={pair}/>
        } else {
          <NeighborhoodList/>
          <FamilyList/>
        }
      }
    </tabs.Panel>
  </aside>
}
