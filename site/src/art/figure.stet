// A jointed scissor dancer. The joints turn by CSS, so a change of pose plays as a movement.
import ./poses { Limb, Pose }

// Stands on the origin, and faces right.
pub view Figure(pose: Pose) {
  <g class="figure">
    <ellipse class="shadow" rx={62 - pose.height / 5} ry="7"/>
    <g class="joint" style.translate="0px {-pose.height}px">
      <g transform="translate(-9 0) scale(-1 1)"><Leg limb={pose.legs.0}/></g>
      <g transform="translate(9 0)"><Leg limb={pose.legs.1}/></g>
      <path class="cloth edged" d="M -15 -4 H 15 L 11 20 L 0 29 L -11 20 Z"/>
      <path class="white" d="M 0 6 l 5 7 l -5 7 l -5 -7 Z"/>
      <g class="joint" style.rotate="{pose.bend}deg">
        <Ribbons/>
        <g transform="translate(-20 -44) scale(-1 1)"><Arm limb={pose.arms.0}><Kerchief/></Arm></g>
        <g transform="translate(20 -44)"><Arm limb={pose.arms.1}><Scissors/></Arm></g>
        <Torso/>
        <Head/>
      </g>
    </g>
  </g>
}

view Leg(limb: Limb) {
  <g class="joint" style.rotate="{-limb.0}deg">
    <g transform="translate(0 40)">
      <g class="joint" style.rotate="{-limb.1}deg">
        <path class="accent" d="M -5 16 H 5 L 4 38 H -4 Z"/>
        <path class="white" d="M -5 36 H 5 Q 16 39 16 45 H -6 Z"/>
        <path class="cloth" d="M -11 0 A 11 11 0 0 1 11 0 L 13 20 H -13 Z"/>
        <path class="stripe" d="M -12 10 H 12"/>
        <path class="fringe" d="M -13 22 H 13"/>
      </g>
    </g>
    <path class="cloth" d="M -10 0 A 10 10 0 0 1 10 0 L 12 38 H -12 Z"/>
    <path class="stitch" d="M -10 17 l 5 -5 l 5 5 l 5 -5 l 5 5"/>
    <path class="stripe" d="M -11.5 26 H 11.5"/>
    <path class="fringe" d="M -12 36 H 12"/>
  </g>
}

view Arm(limb: Limb, children: view()) {
  <g class="joint" style.rotate="{-limb.0}deg">
    <rect class="white" x="-7" y="-6" width="14" height="39" rx="7"/>
    <path class="stripe" d="M -7 18 H 7"/>
    <g transform="translate(0 27)">
      <g class="joint" style.rotate="{-limb.1}deg">
        <rect class="white" x="-6" y="-5" width="12" height="26" rx="6"/>
        <rect class="cloth edged" x="-6" y="14" width="12" height="7"/>
        <g transform="translate(0 27)">
          children()
          <circle class="skin" r="5.5"/>
        </g>
      </g>
    </g>
  </g>
}

// The scissors are two loose blades, which ring against each other.
view Scissors() {
  <path class="blade" d="M -2 2 L 0 34 L 3 2 Z M 0 -2 a 4 4 0 1 1 0.1 0"/>
  <path class="blade crossed" d="M -2 2 L 0 34 L 3 2 Z M 0 -2 a 4 4 0 1 1 0.1 0"/>
}

view Kerchief() {
  <path class="accent flutter" d="M 0 0 Q -16 10 -17 27 Q -6 22 1 32 Q 10 16 0 0 Z"/>
}

view Ribbons() {
  <path class="ribbon" d="M -27 -100 Q -42 -78 -33 -56 M 27 -100 Q 42 -78 33 -56"/>
  <path class="ribbon inner" d="M -21 -96 Q -31 -76 -24 -54 M 21 -96 Q 31 -76 24 -54"/>
}

view Torso() {
  <path class="dark" d="M -19 -48 H 19 L 16 0 H -16 Z"/>
  <rect class="accent" x="-18" y="-9" width="36" height="8" rx="2"/>
  <path class="fringe" d="M -27 -36 L 0 -14 L 27 -36"/>
  <path class="cloth edged" d="M -10 -55 H 10 L 26 -50 L 27 -39 L 0 -17 L -27 -39 L -26 -50 Z"/>
  <path
    class="gold"
    d="M -3 -46 h 6 v 3 h 3 v 3 h 3 v 6 h -3 v 3 h -3 v 3 h -6 v -3 h -3 v -3 h -3 v -6 h 3 v -3 h 3 Z"
  />
  <circle class="dark" cy="-37" r="2.5"/>
  <circle class="white" cx="-17" cy="-43" r="2.5"/>
  <circle class="white" cx="17" cy="-43" r="2.5"/>
}

view Head() {
  <circle class="skin" cy="-66" r="14"/>
  <path class="face" d="M -4 -67 v 1 M 6 -67 v 1 M -3 -60 q 4 3 8 0"/>
  <path
    class="accent"
    d="M -4 -104 Q -26 -112 -22 -130 Q -6 -124 -4 -104 M 4 -104 Q 26 -112 22 -130 Q 6 -124 4 -104"
  />
  <path class="white" d="M 0 -102 Q -11 -122 0 -138 Q 11 -122 0 -102"/>
  <path class="fringe" d="M -17 -75 H 17"/>
  <path class="cloth edged" d="M -16 -78 L -32 -103 Q 0 -113 32 -103 L 16 -78 Z"/>
  <path class="stitch" d="M -23 -98 l 6 6 l 5 -7 M 23 -98 l -6 6 l -5 -7"/>
  <path class="gold" d="M 0 -103 l 8 10 l -8 10 l -8 -10 Z"/>
  <circle class="white" cy="-93" r="3"/>
}

// A figure in a picture of its own, with room for its highest leap.
pub view Portrait(pose: Pose, ...svg) {
  <svg viewBox="-112 -295 224 315" aria-hidden="true" data-pose={pose.name} ...>
    <Figure pose={pose}/>
  </svg>
}
