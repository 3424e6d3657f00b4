// Mayor Cockalorum, and his bell.
import ./puppet { Arm, Eye, Joint }

pub view Rooster() {
  <path
    class="limb"
    d="M-10 -80 L-16 -40 L-10 -5 M-28 -1 L-10 -6 L10 -1 M-14 -28 L-28 -34 M22 -80 L20 -40 L28 -5 M16 -1 L28 -6 L54 -1"
  />
  for plume in 0..4 {
    <g transform="translate(-32 -122) rotate({12 - plume * 27}) scale({1.0 - F64(plume) * 0.13})">
      <path d="M10 0 C10 -110 -50 -170 -100 -112 C-56 -128 -34 -80 -18 6 Z"/>
      <path
        class={if plume % 2 == 0 { "jade" } else { "gold" }}
        d="M-10 -44 C-18 -100 -44 -134 -70 -126 C-42 -118 -24 -86 -10 -44 Z"
      />
    </g>
  }
  <path d="M-12 -268 C-34 -230 -20 -180 -56 -144 C-62 -100 -34 -84 -12 -60 L6 -78 L24 -60 L38 -88 C96 -120 92 -196 38 -226 L28 -268 Z"/>
  <path
    class="slit"
    d="M-16 -228 q4 20 12 2 q6 22 13 0 q8 18 13 -2 M-36 -116 q8 14 16 2 q8 14 16 2 q8 14 16 0 q8 12 16 -2 M-22 -98 q8 12 16 2 q8 12 16 0 q8 10 16 -2"
  />
  <path class="dots" d="M26 -214 Q34 -184 54 -178 Q62 -188 56 -200"/>
  <circle class="gold" cx="58" cy="-162" r="11"/>
  <Joint name="head" x={10} y={-268}>
    <path
      class="red outlined"
      d="M-20 -8 C-50 -16 -42 -40 -24 -30 C-36 -58 -10 -62 -6 -40 C-4 -70 22 -62 14 -38 C32 -56 44 -34 20 -18 Z"
    />
    <circle cy="-2" r="26"/>
    <path d="M20 -16 Q52 -16 62 4 H20 Z"/>
    <path class="gold" d="M29 -10 Q44 -9 50 -1 H29 Z"/>
    <Joint name="jaw" x={16} y={5}>
      <path class="red outlined" d="M6 8 C-8 40 28 46 18 8 Z"/>
      <path d="M0 0 H40 Q24 14 0 12 Z"/>
    </Joint>
    <Eye x={6} y={-7}/>
  </Joint>
  <Arm x={12} y={-186}/>
}

pub view Bell() {
  <path class="limb" d="M-40 0 V-84 Q0 -122 40 -84 V0 M-48 -84 H48 M0 -84 V-26"/>
  <path d="M-30 -28 Q-18 -40 -18 -58 Q-16 -78 0 -78 Q16 -78 18 -58 Q18 -40 30 -28 Z"/>
  <path class="gold" d="M-13 -44 Q-12 -70 0 -70 Q12 -70 13 -44 Z"/>
  <path class="dots fine" d="M-17 -35 H20"/>
  <circle cy="-22" r="6"/>
}
