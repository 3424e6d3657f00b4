// The village of Little Umbrage, and its judge.
import ./puppet { Joint }

// The houses are held farther from the cloth, so their shadows are faint.
pub view Village() {
  <g class="far">
    <path d="M0 400 V300 Q130 250 290 310 T600 300 T1000 290 V400 Z"/>
    for x in [95, 372, 628, 905] {
      <g transform="translate({x} {300 + x % 23})">
        <path d="M-36 50 V-40 H-48 L0 -84 L18 -67 V-84 H28 V-58 L48 -40 H36 V50 Z"/>
        <path class="hole" d="M-9 -16 V-32 Q0 -46 9 -32 V-16 Z"/>
      </g>
    }
  </g>
  <Reeds/>
  <g transform="translate(1000 0) scale(-1 1)"><Reeds/></g>
}

view Reeds() {
  <path class="limb thin" d="M22 384 Q16 270 34 170 M44 384 Q44 300 66 236 M8 384 Q10 300 4 240"/>
  <path class="limb bulrush" d="M28 208 L32 182 M57 268 L63 246"/>
  <path d="M28 384 Q40 310 92 290 Q50 324 38 384 Z M50 384 Q66 344 104 340 Q72 356 60 384 Z M14 384 Q18 300 50 262 Q26 310 22 384 Z"/>
}

// It runs on past the scene, for a cloth that's wide and low.
pub view Ground() {
  <path d="M-2000 378 H3000 V400 H-2000 Z"/>
  <path class="dots" d="M-1995 389 H3000"/>
}

pub view Owl() {
  <path d="M-52 0 Q-34 -14 -34 -84 H-62 V-96 H78 V-84 H34 Q34 -14 52 0 Z"/>
  <path class="slit" d="M0 -70 V-20 M-10 -18 H10 M-19 -62 H19 M-18 -62 V-48 M18 -62 V-48"/>
  <path class="gold" d="M-27 -46 h18 q-9 14 -18 0 Z M9 -46 h18 q-9 14 -18 0 Z"/>
  <path d="M-24 -96 Q-52 -130 -34 -176 H34 Q52 -130 24 -96 Z"/>
  <path
    class="slit"
    d="M-24 -128 q6 9 12 0 q6 9 12 0 q6 9 12 0 q6 9 12 0 M-18 -115 q6 9 12 0 q6 9 12 0 q6 9 12 0"
  />
  <Joint name="gavel" x={34} y={-130}>
    <path d="M-4 -16 Q20 -10 26 4 Q10 12 -4 10 Z"/>
    <path class="limb" d="M20 6 L36 -30"/>
    <path d="M25 -47 L55 -34 L49 -20 L19 -33 Z"/>
  </Joint>
  <Joint name="owl-head" x={0} y={-180}>
    <path d="M-38 -44 L-18 -30 Q0 -36 18 -30 L38 -44 Q46 26 0 28 Q-46 26 -38 -44 Z"/>
    for side in [-1, 1] {
      <circle class="gold" cx={side * 16} cy="-6" r="13"/>
      <circle class="pupil" cx={side * 16} cy="-6" r="6"/>
      for curl in 0..4 {
        <circle class="hole outlined" cx={side * (41 + curl)} cy={curl * 13 - 16} r="7"/>
      }
    }
    <path class="hole" d="M-5 7 H5 L0 19 Z M-2 28 L-10 44 H-2 Z M2 28 L10 44 H2 Z"/>
  </Joint>
}
