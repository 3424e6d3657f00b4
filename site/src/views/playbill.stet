// The first screen, which introduces a quarrel.
import ../disputes/quarrels { lesson, story }
import ../game
import ../rules/clauses { split_words }
import ../stage/theatre { Scene, Theatre }
import ./captions { Swallowed }
import ./slate { Demands }

pub view Playbill() {
  <main class="playbill">
    <Theatre scene={Scene { player: :proud, rival: :aghast }}>
      <p class="speech">
        "I will give you my goat—"
        <Swallowed words={split_words("when the river runs dry")}/>
      </p>
      <p class="retort">"I accept, with thanks."</p>
    </Theatre>
    <aside class="paper">
      <h2>{game.quarrel.title}</h2>
      <p>{story(game.quarrel)}</p>
      <h3>"Make {game.quarrel.rival} say it"</h3>
      <Demands demands={game.quarrel.dispute().demands} held={[]}/>
      <p class="lesson">{lesson(game.quarrel)}</p>
      <button class="primary big" on.click={game.begin()}>"Begin the hearing"</button>
    </aside>
  </main>
}
