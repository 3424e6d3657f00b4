// Old Sallow the ferryman, and the moon in his bucket.
import ./puppet { Arm, Eye, Joint }

pub view Crocodile() {
  <path d="M-32 -70 H-2 L-10 -14 L10 0 H-34 Z M14 -70 H42 L36 -14 L60 0 H14 Z"/>
  <path d="M-40 -130 Q-60 -70 -78 -66 L-78 -84 L-92 -72 L-92 -94 L-104 -88 L-100 -110 L-112 -110 L-116 -146 C-150 -50 -90 -4 -14 -54 Z"/>
  <path d="M-20 -262 L-42 -250 L-30 -238 L-52 -224 L-38 -212 L-60 -196 L-44 -186 L-66 -168 L-48 -160 L-68 -140 L-50 -132 L-40 -56 Q4 -40 44 -58 C76 -110 60 -196 28 -250 Z"/>
  <path class="dots" d="M-120 -92 Q-112 -34 -44 -60"/>
  <path
    class="red"
    d="M-26 -212 H36 L41 -200 H-29 Z M-33 -186 H46 L49 -174 H-35 Z M-37 -160 H52 L53 -148 H-38 Z M-38 -134 H54 V-122 H-38 Z"
  />
  <path
    class="jade"
    d="M-32 -108 h18 v16 h-18 Z M-9 -108 h18 v16 h-18 Z M14 -108 h18 v16 h-18 Z M37 -108 h15 l-3 16 h-12 Z M-22 -86 h18 v16 h-18 Z M1 -86 h18 v18 h-18 Z M24 -86 h20 l-5 16 h-15 Z"
  />
  <Joint name="head" x={4} y={-256}>
    <path d="M-30 16 Q-38 -28 -4 -30 Q14 -54 34 -26 L98 -20 Q110 -36 122 -18 Q128 -6 120 -2 L114 8 L108 -2 L98 9 L92 -1 L82 10 L76 0 L66 11 L60 1 L50 11 L44 2 L14 4 L10 26 Z"/>
    <path class="dots fine" d="M42 -14 L98 -11 M-18 -10 Q-20 10 -2 12"/>
    <circle class="hole" cx="110" cy="-18" r="3"/>
    <Joint name="jaw" x={6} y={10}>
      <path d="M0 -2 L48 5 L53 -2 L58 5 H80 L85 -3 L90 4 L112 2 Q110 16 90 17 L0 24 Z"/>
    </Joint>
    <path d="M-34 -12 L-46 -44 Q-28 -66 0 -60 L2 -44 L22 -50 L22 -44 Z"/>
    <path class="gold" d="M-36 -32 L-4 -50 L-3 -43 L-33 -25 Z"/>
    <Eye x={16} y={-24}/>
  </Joint>
  <Arm x={14} y={-192}/>
}

pub view Moon() {
  <path
    class="gold outlined"
    d="M14 -105 A38 38 0 1 0 38 -66 Q24 -62 24 -76 Q10 -76 16 -88 Q4 -96 14 -105 Z"
  />
  <path class="limb thin" d="M-22 -80 q6 6 12 0 M-14 -60 q8 -6 16 0"/>
  <path d="M-36 -44 H36 L27 0 H-27 Z"/>
  <path class="dots fine" d="M-27 -35 H30 M-21 -9 H24"/>
}
