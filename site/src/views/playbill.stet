// The first screen, which introduces a quarrel.
import widgets/tabs
import ../disputes/quarrels { Quarrel, lesson, story, teaser }
import ../stage/cast { Rival }
import ../game
import ../rules/clauses { split_words }
import ../stage/theatre { Scene, Theatre }
import ./captions { Swallowed }
import ./slate { Demands }
import ./stars { HonorsOnOffer, Stars }
import ../saved

pub view Playbill() {
  (said, unsaid, answer) = teaser(game.quarrel)

  <main class="playbill">
    <Theatre quarrel={game.quarrel} scene={Scene { player: :proud, rival: :aghast }}>
      <p class="speech">
        "{said}—"
        <Swallowed words={split_words(unsaid)}/>
      </p>
      <p class="retort">"{answer}."</p>
    </Theatre>
    <Programme/>
    <tabs.Panel id="programme" class="paper briefing">
      <h2>{game.quarrel.title}</h2>
      <p>{story(game.quarrel)}</p>
      <h3>"Make {game.quarrel.rival} say it"</h3>
      <Demands demands={game.quarrel.dispute().demands} held={[]}/>
      <p class="lesson">{lesson(game.quarrel)}</p>
      <HonorsOnOffer dispute={game.quarrel.dispute()}/>
      <button class="primary big" on.click={game.begin(:first)}>"Begin the hearing"</button>
      if saved.can_appeal(game.quarrel) { <AppealOffer/> }
    </tabs.Panel>
  </main>
}

view AppealOffer() {
  <section class="appeal-offer">
    <h3>"The appeal" <Stars count={saved.best_stars(game.quarrel, :appeal)}/></h3>
    <button class="big" on.click={game.begin(:appeal)}>"Hear the appeal"</button>
    <p>
      "The same demands, with new arguments and only "
      "{game.quarrel.dispute(:appeal).full_lamp()} drops of oil. After each speech, you choose "
      "the heron's answer."
    </p>
    <p>
      <b>"Prod"</b>" for an argument, unless tempers are high. "
      <b>"Flatter"</b>" for a chance at a keepsake. Both backfire just after you've won a demand. "
      <b>"Read back"</b>" spends a keepsake, and always gets an argument."
    </p>
    <HonorsOnOffer dispute={game.quarrel.dispute(:appeal)}/>
  </section>
}

view Programme() {
  <tabs.Tabs
    id="programme"
    class="programme"
    aria-label="Disputes"
    items={Quarrel.all}
    selected={game.quarrel}
    on.select={game.show_playbill(value)}
  >
    view label(quarrel) {
      <svg class="portrait" viewBox="-120 -350 190 190" aria-hidden="true">
        <g class="shadows" transform="scale(-1 1)"><Rival quarrel={quarrel}/></g>
      </svg>
      <b>{quarrel.title}</b>
      <Stars count={saved.best_stars(quarrel, :first)}/>
    }
  </tabs.Tabs>
}
