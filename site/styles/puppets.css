/* Shadows multiply with the cloth, so white is a hole in the leather and a color is a dyed pane. */
.shadows { fill: var(--ink); stroke-linecap: round; stroke-linejoin: round; mix-blend-mode: multiply }
.shadows .hole { fill: white }
.shadows .red { fill: #e0492e }
.shadows .jade { fill: #45ab98 }
.shadows .gold { fill: #ffc54d }
.shadows .far { fill: #7a3d12; opacity: 0.14; filter: blur(2.5px) }
.shadows .outlined { stroke: var(--ink); stroke-width: 3 }
.shadows .edged { stroke: white; stroke-width: 1.2 }
.shadows .slit { fill: none; stroke: white; stroke-width: 2.2 }
.shadows .dots { fill: none; stroke: white; stroke-width: 4.5; stroke-dasharray: 0 10 }
.shadows .fine { stroke-width: 3; stroke-dasharray: 0 7 }
.shadows .limb { fill: none; stroke: var(--ink); stroke-width: 5.5 }
.shadows .thin { stroke-width: 3 }
.shadows .bulrush { stroke-width: 11 }
.shadows .neck { stroke-width: 18 }
.shadows .rod { fill: none; stroke: var(--ink); stroke-width: 3; opacity: 0.4 }

/* A pose is a set of angles. The wrist undoes the arm's, so that its rod always hangs down. */
.puppet { --lean: 0deg; --head: 0deg; --jaw: 0deg; --shoulder: -8deg; --elbow: 18deg }
.talking.gesture-0 { --lean: 2deg; --head: -5deg; --shoulder: -48deg; --elbow: 20deg }
.talking.gesture-1 { --lean: 4deg; --head: 2deg; --shoulder: -72deg; --elbow: 62deg }
.talking.gesture-2 { --lean: 1deg; --head: -8deg; --shoulder: -58deg; --elbow: 4deg }
.talking.gesture-3 { --lean: 5deg; --head: 0deg; --shoulder: -40deg; --elbow: 34deg }
.puppet.choked { --lean: -3deg; --head: -6deg; --jaw: 12deg; --shoulder: -30deg; --elbow: -10deg }
.puppet.aghast { --lean: -9deg; --head: -16deg; --jaw: 32deg; --shoulder: -70deg; --elbow: 10deg }
.puppet.proud { --lean: -3deg; --head: -18deg; --jaw: 8deg; --shoulder: -100deg; --elbow: 45deg }
.puppet.slumped { --lean: 5deg; --head: 26deg; --shoulder: 4deg; --elbow: 68deg }

.puppet, .joint { transition: rotate 0.24s cubic-bezier(0.3, 1.5, 0.6, 1), scale 0.2s }
.puppet { rotate: var(--lean) }
.joint.head { rotate: var(--head) }
.joint.jaw { rotate: var(--jaw) }
.joint.shoulder { rotate: var(--shoulder) }
.joint.elbow { rotate: var(--elbow) }
.joint.wrist { rotate: calc(-1 * (var(--shoulder) + var(--elbow))) }
.aghast .eye { scale: 1.45 }

.sway { animation: sway 2.3s ease-in-out infinite alternate }
.rival .sway { animation-duration: 1.9s }

/* An animation starts again only if its name changes, so odd and even words each have their own. */
.talking .jaw { animation: even-word 0.3s }
.talking:is(.gesture-1, .gesture-3) .jaw { animation-name: odd-word }

/* The judge watches whoever is talking, and bangs the gavel at a concession. */
.pupil { transition: translate 0.25s }
.shadows:has(.player .talking) .pupil { translate: -5px 0 }
.shadows:has(.rival .talking) .pupil { translate: 5px 0 }
.shadows:has(.choked) .owl-head { rotate: -14deg }
.shadows:has(.aghast, .slumped) .gavel { animation: bang 0.3s 2 }

.prize { translate: 635px 379px; scale: -1 1; transition: translate 1.2s ease-in-out, scale 0.3s 1.2s }
.prize.won { translate: 362px 379px; scale: 1 1 }
.prize.won .hop { animation: hop 0.4s 3 }

@keyframes sway { from { rotate: -0.8deg } to { rotate: 0.8deg; translate: 0 2px } }
@keyframes even-word { 40% { rotate: 20deg } }
@keyframes odd-word { 40% { rotate: 14deg } }
@keyframes bang { 30% { rotate: -18deg } 60% { rotate: 58deg } }
@keyframes hop { 50% { translate: 0 -26px; rotate: 6deg } }

@media (prefers-reduced-motion: reduce) {
  .theatre *, .cloth::before { animation: none !important; transition: none !important }
}
