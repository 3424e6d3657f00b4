// Madam Vetch, and the teapot that she borrowed.
import ./puppet { Arm, Eye, Joint }

pub view Fox() {
  <path d="M-30 -70 C-132 -70 -140 -170 -92 -262 C-92 -200 -34 -190 -24 -120 Z"/>
  <path
    class="gold"
    d="M-97 -236 Q-114 -200 -113 -170 L-101 -182 L-92 -164 L-85 -183 L-69 -180 Q-93 -206 -97 -236 Z"
  />
  <path class="dots" d="M-106 -146 Q-100 -104 -66 -90 M-82 -146 Q-78 -122 -56 -108"/>
  <path d="M-8 -262 H14 L18 -226 Q44 -200 20 -156 Q62 -100 66 -14 L44 -10 L58 0 H22 V-8 H-14 V0 H-34 V-10 L-64 -14 Q-60 -104 -16 -156 Q-32 -200 -12 -226 Z"/>
  <path
    class="red"
    d="M-10 -138 Q-44 -90 -48 -44 H-26 Q-24 -96 -10 -138 Z M14 -138 Q46 -90 50 -44 H28 Q28 -96 14 -138 Z"
  />
  <path class="jade" d="M2 -134 Q-14 -90 -14 -44 H16 Q16 -90 2 -134 Z"/>
  <path
    class="limb thin"
    d="M-50 -70 l13 12 l13 -12 l13 12 l13 -12 l13 12 l13 -12 l13 12 l13 -12 M-37 -98 l13 12 l13 -12 l13 12 l13 -12 l13 12 l13 -12"
  />
  <path class="dots" d="M-52 -28 Q0 -18 56 -28 M-10 -224 Q6 -208 20 -216 M-12 -153 H20"/>
  <Joint name="head" x={4} y={-258}>
    <path d="M-46 14 L-32 0 L-48 -6 L-30 -18 L-36 -78 L-6 -44 L10 -82 L24 -36 Q40 -16 84 -16 L82 -4 L16 8 Q-14 28 -46 14 Z"/>
    <circle cx="85" cy="-13" r="7"/>
    <path class="red" d="M-29 -60 L-14 -42 L-25 -34 Z M9 -62 L16 -41 L2 -44 Z"/>
    <Joint name="jaw" x={8} y={8}><path d="M0 0 L66 -9 Q40 12 -8 14 Z"/></Joint>
    <path class="slit" d="M4 -31 Q16 -35 24 -27 M-20 -12 Q-14 6 4 0"/>
    <circle class="jade outlined" cx="-22" cy="28" r="6"/>
    <Eye x={18} y={-18}/>
  </Joint>
  <Arm x={6} y={-196}/>
}

pub view Teapot() {
  <path class="limb" d="M-28 -50 C-60 -62 -58 -18 -28 -20"/>
  <path d="M-20 0 V-6 C-48 -20 -40 -58 -18 -62 Q-14 -74 -4 -74 Q-10 -88 0 -88 Q10 -88 4 -74 Q14 -74 18 -62 Q30 -58 34 -40 Q42 -42 46 -66 L60 -64 Q52 -22 30 -16 L20 -6 V0 Z"/>
  <path class="slit" d="M-17 -59 H17 M6 -73 L2 -68 L7 -64"/>
  <path
    class="jade"
    d="M-26 -32 Q-18 -42 -11 -32 Q-18 -22 -26 -32 Z M26 -32 Q18 -42 11 -32 Q18 -22 26 -32 Z"
  />
  <circle class="red" cy="-32" r="8"/>
  <path class="dots fine" d="M-20 -15 Q0 -8 22 -15"/>
}
