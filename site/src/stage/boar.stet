// Farmer Burdock, and his goat.
import ./puppet { Arm, Eye, Joint }

pub view Boar() {
  <path d="M-42 -70 H-12 L-16 -16 Q4 -14 4 0 H-40 Z M12 -70 H42 L38 -16 Q60 -14 60 0 H15 Z"/>
  <path class="slit" d="M-36 -24 H-21 M19 -24 H34"/>
  <path class="limb" d="M-68 -104 C-104 -100 -104 -134 -88 -130 C-76 -126 -92 -104 -112 -118"/>
  <path d="M-30 -226 C-84 -196 -92 -86 -46 -54 Q4 -40 50 -56 C96 -92 78 -186 32 -222 Z"/>
  <path class="gold" d="M-66 -122 Q4 -104 69 -124 L68 -108 Q4 -88 -64 -106 Z"/>
  <path
    class="limb thin"
    d="M-44 -120 V-98 M-22 -116 V-94 M0 -114 V-94 M24 -116 V-94 M48 -120 V-98"
  />
  <path
    class="red"
    d="M-38 -90 l9 12 l-9 12 l-9 -12 Z M-12 -85 l9 13 l-9 13 l-9 -13 Z M15 -85 l9 13 l-9 13 l-9 -13 Z M41 -91 l9 12 l-9 12 l-9 -12 Z"
  />
  <path class="jade" d="M-34 -200 Q-60 -172 -62 -136 L-20 -128 Q-12 -170 -34 -200 Z"/>
  <path
    class="limb thin"
    d="M-52 -176 L-18 -142 M-60 -156 L-32 -128 M-24 -182 L-62 -142 M-18 -160 L-46 -130"
  />
  <path class="dots" d="M-8 -126 Q0 -166 -14 -196 M46 -186 Q62 -164 64 -134"/>
  <Joint name="head" x={8} y={-232}>
    <path d="M-44 14 L-58 4 L-47 -2 L-60 -16 L-45 -18 Q-38 -54 2 -52 Q32 -48 46 -28 L84 -24 Q94 -8 86 6 L22 10 L14 32 Q-24 36 -44 14 Z"/>
    <path
      class="slit"
      d="M76 -19 Q80 -8 76 1 M48 -20 l-3 8 M57 -19 l-3 8 M-6 12 C-28 14 -30 -12 -14 -12 C-4 -12 -4 2 -14 1 M12 -37 L35 -29"
    />
    <Joint name="jaw" x={12} y={12}>
      <path d="M0 -2 L64 -3 Q56 20 0 20 Z"/>
      <path class="hole outlined" d="M36 3 Q50 -6 48 -26 Q64 -8 50 6 Z"/>
    </Joint>
    <path d="M-30 -38 Q-62 -40 -72 -60 Q-42 -66 -22 -48 Z"/>
    <path d="M-52 -42 Q-8 -46 50 -62 L48 -68 L22 -64 L12 -96 L-32 -86 L-30 -54 L-54 -48 Z"/>
    <path class="red" d="M-26 -67 L14 -76 L17 -67 L-25 -58 Z"/>
    <Eye x={22} y={-22}/>
  </Joint>
  <Arm x={22} y={-182}/>
}

pub view Goat() {
  <path class="limb" d="M-28 -36 L-34 -18 L-30 -2 M-18 -36 L-18 -2 M14 -36 L12 -2 M22 -38 L27 -2"/>
  <path d="M-36 -58 L-48 -72 L-30 -64 Q-6 -60 14 -66 L24 -90 Q34 -98 42 -88 L58 -72 Q56 -64 48 -66 L46 -52 L39 -67 L34 -66 Q34 -36 20 -30 Q-8 -20 -32 -32 Q-42 -44 -36 -58 Z"/>
  <path d="M26 -88 Q12 -90 6 -80 Q18 -78 26 -82 Z M30 -92 Q24 -112 4 -108 Q26 -122 37 -91 Z"/>
  <circle class="hole" cx="37" cy="-82" r="2.5"/>
  <path class="dots fine" d="M-28 -52 Q-6 -44 18 -54 M-24 -41 Q-4 -33 18 -42"/>
  <path class="jade outlined" d="M54 -68 Q72 -74 74 -56 Q58 -52 54 -68 Z"/>
}
