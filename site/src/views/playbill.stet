// The first screen, which introduces a quarrel.
import widgets/tabs
import ../disputes/quarrels { Quarrel, lesson, story, teaser }
import ../stage/cast { Rival }
import ../game
import ../rules/clauses { split_words }
import ../stage/theatre { Scene, Theatre }
import ./captions { Swallowed }
import ./slate { Demands }
import ./stars { HonorsOnOffer, Stars }
import ../saved

pub view Playbill() {
  (said, unsaid, answer) = teaser(game.quarrel)

  <main class="playbill">
    <Theatre quarrel={game.quarrel} scene={Scene { player: :proud, rival: :aghast }}>
      <p class="speech">
        "{said}—"
        <Swallowed words={split_words(unsaid)}/>
      </p>
      <p class="retort">"{answer}."</p>
    </Theatre>
    <Programme/>
    <tabs.Panel id="programme" class="paper briefing">
      <h2>{game.quarrel.title}</h2>
      <p>{story(game.quarrel)}</p>
      <h3>"Make {game.quarrel.rival} say it"</h3>
      <Demands demands={game.quarrel.dispute().demands} held={[]}/>
      <p class="lesson">{lesson(game.quarrel)}</p>
      <HonorsOnOffer round={:first}/>
      <button class="primary big" on.click={game.begin()}>"Begin the hearing"</button>
    </tabs.Panel>
  </main>
}

view Programme() {
  <tabs.Tabs
    id="programme"
    class="programme"
    aria-label="Disputes"
    items={Quarrel.all}
    selected={game.quarrel}
    on.select={game.show_playbill(value)}
  >
    view label(quarrel) {
      <svg class="portrait" viewBox="-120 -350 190 190" aria-hidden="true">
        <g class="shadows" transform="scale(-1 1)"><Rival quarrel={quarrel}/></g>
      </svg>
      <b>{quarrel.title}</b>
      <Stars count={saved.best_stars(quarrel)}/>
    }
  </tabs.Tabs>
}
