// The cotton screen, with the shadows on it. Its children are the words above their heads.
import ../disputes/quarrels { Quarrel }
import ./cast { Prize, Rival }
import ./heron { Heron }
import ./puppet { Pose, Puppet }
import ./scenery { Ground, Owl, Village }

pub data Scene { player: Pose = :listening, rival: Pose = :listening, is_prize_won: Bool = false }

pub view Theatre(quarrel: Quarrel, scene: Scene, children: view(), ...div) {
  owner = if scene.is_prize_won { "you" } else { "your rival" }

  <div class="theatre" ...>
    <div class="cloth">
      <div class="captions">children()</div>
      <svg
        class="shadows"
        viewBox="0 0 1000 400"
        preserveAspectRatio="xMidYMax meet"
        role="img"
        aria-label="Two shadow puppets face an owl in a wig. The {quarrel.name} is beside {owner}."
      >
        <Village/>
        <g class="owl" transform="translate(500 380)"><Owl/></g>
        <g class="prize" class.won={scene.is_prize_won}>
          <g class="hop"><Prize quarrel={quarrel}/></g>
        </g>
        <g class="player" transform="translate(228 378)">
          <Puppet pose={scene.player}><Heron/></Puppet>
        </g>
        <g class="rival" transform="translate(778 378) scale(-1 1)">
          <Puppet pose={scene.rival}><Rival quarrel={quarrel}/></Puppet>
        </g>
        <Ground/>
      </svg>
    </div>
  </div>
}
