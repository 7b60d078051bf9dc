// The village square behind the dancers. Its colors follow the hour, in scenery.css.
import random

const width = 1600

data Dot { x: Int, y: Int, size: F64 }

fn scatter(count: Size, seed: Int, top: Int, bottom: Int) -> List<Dot> {
  var rng = random.new(seed)
  List.filled_by(count, i => Dot {
    x: i * width / count + rng.below(16),
    y: rng.between(top, bottom),
    size: 0.85 + 0.3 * rng.float(),
  })
}

const stars = scatter(130, 1, -300, 330)
const onlookers = scatter(46, 2, 490, 500).filter(dot => (dot.x - width / 2).abs() > 80)

// `hour` counts the exchanges that are over.
pub view Scenery(hour: Int, is_cheering: Bool) {
  <div class="scenery hour-{hour}" class.cheering={is_cheering} aria-hidden="true">
    <svg viewBox="0 0 {width} 600" preserveAspectRatio="xMidYMax slice">
      <g class="stars">
        for i, star in stars key i {
          <circle cx={star.x} cy={star.y} r={star.size * 4.0 - 2.7}/>
        }
      </g>
      <circle class="sun" cx="400" cy="235" r="52"/>
      <path class="moon" d="M 1190 160 a 32 32 0 1 0 28 44 a 27 27 0 0 1 -28 -44"/>
      <Mountains/>
      <Village/>
      <rect class="ground" y="484" width={width} height="116"/>
      <ellipse class="ring" cx="800" cy="570" rx="720" ry="52"/>
      for i, onlooker in onlookers key i {
        <g transform="translate({onlooker.x} {onlooker.y}) scale({onlooker.size})">
          <g class="onlooker dye-{i % 5}"><Villager/></g>
        </g>
      }
      <Musicians/>
    </svg>
  </div>
}

view Mountains() {
  <path
    class="far"
    d="M 0 330 L 90 270 L 190 190 L 290 290 L 400 320 L 520 240 L 600 290 L 760 150 L 880 280 L 980 220 L 1140 330 L 1260 270 L 1390 170 L 1500 280 L 1600 250 V 500 H 0 Z"
  />
  <path
    class="snow"
    d="M 190 190 l 52 52 l -30 -10 l -12 24 l -22 -28 l -44 7 Z M 760 150 l 62 67 l -36 -14 l -16 30 l -26 -36 l -58 18 Z M 1390 170 l 60 60 l -34 -10 l -16 26 l -24 -34 l -62 16 Z M 980 220 l 46 32 l -32 -4 l -14 14 l -12 -16 l -34 2 Z"
  />
  <path class="near" d="M 0 370 Q 160 310 340 372 T 700 380 T 1080 372 T 1600 340 V 500 H 0 Z"/>
  <path
    class="terraces"
    d="M 0 392 Q 160 334 340 394 T 700 400 T 1080 394 T 1600 364 M 0 414 Q 160 358 340 416 T 700 420 T 1080 416 T 1600 388"
  />
}

view Village() {
  for x in [20, 150, 300, 430, 560, 930, 1060, 1200, 1340, 1480] {
    <g transform="translate({x} {484 + x % 3 * 6})">
      <path class="wall" d="M 0 0 V -62 H 104 V 0 Z"/>
      <path class="roof" d="M -8 -60 L 12 -84 H 92 L 112 -60 Z"/>
      <path class="window" d="M 20 -54 h 12 v 14 h -12 Z M 72 -54 h 12 v 14 h -12 Z"/>
    </g>
  }
  <g transform="translate(800 484)">
    <path class="wall" d="M -100 0 V -140 H -56 V -92 L 0 -122 L 56 -92 V -140 H 100 V 0 Z"/>
    <path class="roof" d="M -105 -138 Q -78 -186 -51 -138 Z M 51 -138 Q 78 -186 105 -138 Z"/>
    <path
      class="window"
      d="M -86 -106 v -14 a 8 8 0 0 1 16 0 v 14 Z M 70 -106 v -14 a 8 8 0 0 1 16 0 v 14 Z M -22 0 v -46 a 22 22 0 0 1 44 0 v 46 Z"
    />
  </g>
}

view Villager() {
  <path class="dark" d="M -8 0 v -14 h 6 v 14 Z M 2 0 v -14 h 6 v 14 Z"/>
  <path class="poncho" d="M -7 -38 H 7 L 17 -16 L 0 -8 L -17 -16 Z"/>
  <path class="hem" d="M -14 -21 L 0 -14 L 14 -21"/>
  <circle class="skin" cy="-43" r="7"/>
  <path class="dark" d="M -12 -45 v -3 h 5 q 0 -8 7 -8 t 7 8 h 5 v 3 Z"/>
}

// Scissor dancers are accompanied by a harp and a violin.
view Musicians() {
  <g class="dye-0" transform="translate(745 530) scale(1.35)">
    <Villager/>
    <path class="strings" d="M 17 -48 V -34 M 22 -50 V -26 M 27 -53 V -18 M 32 -56 V -10"/>
    <path
      class="wood"
      d="M 7 -46 L 38 0 H 20 Z M 7 -48 Q 24 -48 37 -61 h 3 V 0 h -3 V -56 Q 24 -44 7 -45 Z"
    />
  </g>
  <g class="dye-2" transform="translate(855 530) scale(-1.35 1.35)">
    <Villager/>
    <path
      class="wood"
      d="M 4 -36 q 3 -8 10 -3 q 7 -4 9 2 h 12 v 3 h -12 q -2 6 -9 3 q -8 3 -10 -5 Z"
    />
    <path class="strings" d="M 8 -20 L 22 -50"/>
  </g>
}
