// The screen on which a hearing is played.
import ../game
import ../rules/clauses { Meaning }
import ../rules/hearing { Hearing }
import ../rules/judge { Record }
import ../rules/transcript { Line, last_rival_line }
import ../stage/puppet { Pose }
import ../stage/theatre { Scene, Theatre }
import ./captions { Swallowed, Words }
import ./controls { Controls }
import ./presses { is_press }
import ./ruling { Ruling }
import ./slate { Slate }

pub view Court(hearing: Hearing) {
  record = hearing.dispute.record(hearing.transcript)

  <main class="court" class.appeal={hearing.dispute.round() is :appeal}>
    <Theatre
      quarrel={game.quarrel}
      scene={scene_of(hearing, record)}
      on.pointerdown={if is_press(event) { game.interrupt_from_stage() }}
    >
      <RivalCaption hearing={hearing} record={record}/>
      <PlayerCaption hearing={hearing}/>
    </Theatre>
    <Controls hearing={hearing}/>
    <Slate hearing={hearing} record={record} rival_name={game.quarrel.rival}/>
  </main>
}

// The rival's last line stays up, with its ruling, until the next one begins.
view RivalCaption(hearing: Hearing, record: Record) {
  last = if hearing.can_interrupt() { none } else { last_rival_line(hearing.transcript) }
  so_far: [Text] = if hearing.speaker == :rival { hearing.words_so_far() } else { [] }
  words = if last is some(at) { hearing.transcript[at].words[..] } else { so_far }

  <p class="speech">
    <span class="said" aria-live="assertive">
      <Words words={words}/>
      if last is some(at) {
        <span class="ending">{hearing.transcript[at].ending()}</span>
      }
    </span>
    if last is not none { <Swallowed words={hearing.swallowed}/> }
  </p>
  <div class="bench" role="status">
    if last is some(at) {
      <Ruling meaning={record.meanings[at]} rival={game.quarrel.rival}/>
    }
  </div>
}

view PlayerCaption(hearing: Hearing) {
  if hearing.can_interrupt() { return }

  ended: read Line? = if hearing.speaker == :rival { hearing.transcript.last() } else { none }

  <p class="retort" class.complaint={last_rival_line(hearing.transcript) is none}>
    <Words words={if ended is some(line) { line.words[..] } else { hearing.words_so_far() }}/>
    if ended is some(line) { {line.ending()} }
  </p>
}

fn scene_of(hearing: Hearing, record: Record) -> Scene {
  var scene = Scene { is_prize_won: record.holds(hearing.dispute.prize()) }
  if hearing.can_interrupt() {
    scene.rival = :talking(hearing.spoken)
    return scene
  }

  if last_rival_line(hearing.transcript) is some(at) {
    (scene.player, scene.rival) = poses(record.meanings[at], hearing.transcript[at].is_cut_off)
  }

  if hearing.spoken > 0 { scene.player = :talking(hearing.spoken) }
  scene
}

// How the player and the rival take a line.
table poses(meaning: Meaning?, is_cut_off: Bool) -> (Pose, Pose) {
  some(:concedes(_))                   | _     => (:proud, :aghast)
  some(:accuses) or some(:retracts(_)) | _     => (:slumped, :proud)
  _                                    | true  => (:talking(1), :choked)
  _                                    | false => (:listening, :proud)
}
