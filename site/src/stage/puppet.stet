// The joints and rods that every puppet has. A puppet is drawn facing right, with its feet at the
// origin. Each moving part is drawn around its own joint, so that CSS can simply rotate it.

pub type Pose = listening | talking(word: Int) | choked | aghast | proud | slumped

table pose_class(pose: Pose) -> Literal {
  :listening  => "listening"
  :talking(_) => "talking"
  :choked     => "choked"
  :aghast     => "aghast"
  :proud      => "proud"
  :slumped    => "slumped"
}

pub view Puppet(pose: Pose, children: view()) {
  gesture = if pose is :talking(word) { word % 4 } else { 0 }

  <g class="puppet {pose_class(pose)} gesture-{gesture}">
    <g class="sway">
      <path class="rod" d="M-4 -150 L-34 70"/>
      children()
    </g>
  </g>
}

pub view Joint(name: Literal, x: Int, y: Int, children: view()) {
  <g transform="translate({x} {y})"><g class="joint {name}">children()</g></g>
}

pub view Arm(x: Int, y: Int) {
  <Joint name="shoulder" x={x} y={y}>
    <path class="edged" d="M-11 -4 Q0 -18 11 -4 L8 54 Q0 62 -8 54 Z"/>
    <circle class="hole" r="3"/>
    <Joint name="elbow" x={0} y={50}>
      <path class="edged" d="M-4 -8 L42 -6 V12 Q20 16 -4 8 Q-11 0 -4 -8 Z"/>
      <path d="M40 -4 L52 -8 L56 -17 L61 -15 L59 -7 L78 -8 V-3 L64 -1 Q68 10 54 10 L40 6 Z"/>
      <path class="slit" d="M35 -2 V8"/>
      <circle class="hole" r="2.5"/>
      <Joint name="wrist" x={54} y={2}><path class="rod" d="M0 0 L14 400"/></Joint>
    </Joint>
  </Joint>
}

pub view Eye(x: Int, y: Int) {
  <Joint name="eye" x={x} y={y}>
    <path class="hole" d="M-10 -2 Q0 -9 10 1 Q-2 9 -10 -2 Z"/>
    <circle cx="2" r="3.2"/>
  </Joint>
}
