// Widow Wimble, the player's puppet.
import ./puppet { Arm, Eye, Joint }

pub view Heron() {
  <path
    class="limb"
    d="M-14 -95 L-26 -48 L-14 -3 M-30 -1 L-14 -6 L2 -1 M10 -98 L6 -50 L22 -3 M12 -1 L22 -6 L48 -1"
  />
  <circle cx="-26" cy="-48" r="5.5"/>
  <circle cx="6" cy="-50" r="5.5"/>
  <path class="limb neck" d="M16 -192 C58 -226 -16 -250 8 -290"/>
  <path d="M18 -207 C58 -192 60 -130 30 -100 C5 -80 -50 -84 -104 -60 L-88 -82 L-114 -82 L-90 -101 L-108 -107 C-60 -132 -46 -202 18 -207 Z"/>
  <path
    class="jade"
    d="M-24 -150 Q-48 -122 -80 -108 Q-40 -112 -24 -150 Z M-10 -136 Q-36 -104 -78 -91 Q-26 -94 -10 -136 Z M14 -124 Q-2 -102 -26 -93 Q8 -94 14 -124 Z"
  />
  <path class="red" d="M14 -198 Q38 -190 43 -168 Q10 -150 -27 -172 Q-12 -194 14 -198 Z"/>
  <path class="dots" d="M-33 -163 Q8 -138 46 -158 M42 -142 Q38 -120 24 -106"/>
  <path class="dots fine" d="M25 -206 C34 -228 -2 -252 4 -276"/>
  <Joint name="head" x={10} y={-292}>
    <path d="M-14 -8 Q-48 -14 -70 12 Q-44 -4 -18 2 Q-42 6 -52 30 Q-36 12 -12 10 Z"/>
    <ellipse cx="2" cy="-2" rx="24" ry="18"/>
    <path d="M18 -13 L112 5 L18 4 Z"/>
    <path class="gold" d="M30 -7 L72 1 H30 Z"/>
    <Joint name="jaw" x={14} y={5}><path d="M0 -1 L92 1 L0 10 Z"/></Joint>
    <path d="M-28 -12 L24 -25 L23 -29 L11 -27 Q4 -48 -18 -38 L-18 -19 L-29 -16 Z"/>
    <path class="limb thin" d="M-14 -30 Q-28 -38 -28 -52"/>
    <circle class="red outlined" cx="-28" cy="-56" r="6.5"/>
    <Eye x={7} y={-5}/>
  </Joint>
  <Arm x={16} y={-180}/>
}
