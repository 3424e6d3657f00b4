// The judge's notes: what the player still needs, and how the hearing stands.
import icons { Icon }
import ../rules/clauses { Point }
import ../rules/hearing { Hearing }
import ../rules/judge { Record, marks_to_lose }
import ../rules/quotations { spent_points }
import ../rules/temper { hottest_temper, temper }
import ./ruling { kind_label }

pub view Slate(hearing: Hearing, record: Record, rival_name: Str) {
  dispute = hearing.dispute
  keepsakes = record.keepsakes(dispute.demands)
  is_appeal = dispute.round() is :appeal
  spent: List<Point> = if is_appeal { spent_points(dispute, hearing.transcript) } else { [] }

  <aside class="paper">
    <h2>"Make {rival_name} say it"</h2>
    <Demands demands={dispute.demands} held={record.concessions()}/>
    <h3>
      "Keepsakes"
      if is_appeal {
        ": " <b class="unspent">"{keepsakes.count(point => not spent.has(point))} unspent"</b>
      }
    </h3>
    if keepsakes.is_empty() {
      <p class="hint">"Anything else that you catch is yours to keep."</p>
    }
    <ul class="keepsakes">
      for point in keepsakes key point.gist {
        <li>
          "…{point.gist}" if spent.has(point) { <SpentMark/> }
        </li>
      }
    </ul>
    <dl class="gauges">
      <Gauge
        name="oil"
        label="Lamp oil"
        level={dispute.oil_left(hearing.transcript)}
        most={dispute.full_lamp()}
      >
        "Each speech burns a drop."
      </Gauge>
      <Gauge name="temper" label="Temper" level={temper(hearing.transcript)} most={hottest_temper}>
        "Hotter is faster. Finishing cools it."
      </Gauge>
      if not dispute.accusations.is_empty() {
        <Gauge name="marks" label="Black marks" level={record.black_marks()} most={marks_to_lose}>
          "Two finished accusations, and you lose."
        </Gauge>
      }
    </dl>
  </aside>
}

pub view Demands(demands: [Point], held: [Point]) {
  <ul class="demands">
    for point in demands key point.gist {
      is_held = held.has(point)

      <li class.held={is_held}>
        <span class="seal" role="img" aria-label={if is_held { "Heard" } else { "Needed" }}>
          if is_held { <Icon name={icons.check}/> }
        </span>
        <span><small>{kind_label(point.kind)}</small> " …{point.gist}"</span>
      </li>
    }
  </ul>
}

pub view SpentMark() { " " <small class="spent">"Spent"</small> }

view Gauge(name: Literal, label: Str, level: Int, most: Int, children: view()) {
  <div class={name}>
    <dt>{label}</dt>
    <dd>
      <span class="pips" role="img" aria-label="{level} of {most}">
        for pip in 0..most { <i class.lit={pip < level}></i> }
      </span>
    </dd>
    <dd class="hint">children()</dd>
  </div>
}
