// A sequence drawn as a line that rises and falls, with the cost of each step beside it.
import ../rules/sequence { Card, Step, echoes_at, jump }

pub const column_width = 72
pub const lane_height = 116
const height_per_value = 10

pub fn column(at: Int) -> Int { at * column_width + column_width / 2 }

fn level(card: Card) -> Int { lane_height / 2 + (5 - card) * height_per_value }

// Steps that don't echo `call` are marked, and so is the card that's being danced at `beat`.
pub view Contour(cards: [Card], call: [Card] = [], beat: Int? = none, is_free: Bool = false) {
  for at in 1..cards.size {
    (from, to) = (cards[at - 1], cards[at])
    <g class="step" class.slip={at < call.size and not echoes_at(cards, call, at)}>
      <path d="M {column(at - 1)} {level(from)} L {column(at)} {level(to)}"/>
      if not is_free {
        <text
          class="jump"
          x={at * column_width}
          y={(level(from) + level(to)) / 2 - 12 - jump(from, to)}
        >
          {jump(from, to)}
        </text>
      }
    </g>
  }
  for at, card in cards key at {
    <g class="node" class.on-beat={beat == at} transform="translate({column(at)} {level(card)})">
      <rect x="-14" y="-17" width="28" height="34" rx="6"/>
      <text>{card}</text>
    </g>
  }
}

// The places of the cards that are still to come. The last is the added one.
pub view Blanks(from: Int, to: Int) {
  for at in from..to {
    <g class="blank" transform="translate({column(at)} {lane_height / 2})">
      <rect x="-14" y="-17" width="28" height="34" rx="6"/>
      if at == to - 1 { <text>"+"</text> }
    </g>
  }
}

table tilt(step: Step) -> Int {
  :rise   => -35
  :fall   => 35
  :repeat => 0
}

// A shape in arrows and words, each between the columns that it joins, and then the step to add.
pub view ShapeLabels(steps: [Step]) {
  for at, step in steps key at {
    <g class="label" transform="translate({(at + 1) * column_width} 0)">
      <path d="M -9 0 H 9 m -5 -5 l 5 5 l -5 5" transform="translate(0 -8) rotate({tilt(step)})"/>
      <text y="10">{step.name}</text>
    </g>
  }
  <g class="label added" transform="translate({(steps.size + 1) * column_width} 0)">
    <path d="M -6 -8 H 6 M 0 -14 V -2"/>
    <text y="10">"any"</text>
  </g>
}
