// The sequence to answer and the answer to it, with the shape that they share between them. The
// first dancer's cards are always above, and the second's below.
import ../art/contour { Blanks, Contour, ShapeLabels, column_width, lane_height }
import ../draft
import ../game
import ../rules/exchange { Side }
import ../rules/sequence { Card, shape }
import ../wording { listed }

const gap = 46

// Room for "bows out" after a name of ten emoji.
const widest_remark = 450

// While a sequence is being danced it's still the reply, and the one before it is the call.
live settled = game.shown.sequences.size - Int(game.beat is not none)
live call: List<Card> = game.shown.sequences.get(@settled - 1) else []
live replier = game.shown.dancer_of(@settled)

// A rival's cards are turned up one at a time, as they're danced.
live reply: List<Card> = match game.beat {
  none => draft.cards
  some(_) if game.is_played(@replier) => game.shown.sequences[@settled]
  some(beat) => game.shown.sequences[@settled][..beat + 1]
}

fn cards_of(side: Side) -> List<Card> {
  if side == @replier { @reply } else { @call }
}

fn described(side: Side) -> Text { "{game.label_of(side)}: {listed(cards_of(side))}." }

pub view Board() {
  live width = (if @call.is_empty() { max(@reply.size, 1) } else { @call.size + 1 }) * column_width
  live has_remark = game.phase is :bowed or (@call.is_empty() and @reply.is_empty())
  live frame = if @has_remark and game.company is :friends(_) {
    max(@width, widest_remark)
  } else {
    @width
  }

  <section class="board">
    <header>
      <h2>{wording.heading(game.exchange_index)}</h2>
      <p class="stake">
        <b>{game.shown.applause()}</b>
        if game.phase is :bowed { " applause won" } else { " applause at stake" }
      </p>
    </header>
    <svg
      viewBox="{(@width - @frame) / 2} -6 {@frame} {2 * lane_height + gap + 12}"
      role="img"
      aria-label="{described(:first)} {described(:second)}"
    >
      <rect class="band" x="-1000" y={lane_height + 3} width="3000" height={gap - 6}/>
      <g class="first"><Lane side={:first} width={@width}/></g>
      if not @call.is_empty() {
        <g transform="translate(0 {lane_height + gap / 2})"><ShapeLabels steps={shape(@call)}/></g>
      }
      <g class="second" transform="translate(0 {lane_height + gap})">
        <Lane side={:second} width={@width}/>
      </g>
    </svg>
  </section>
}

view Lane(side: Side, width: Int) {
  live name = game.company.name_of(side)

  if side != @replier {
    <Contour cards={@call}/>
  } else if game.phase is :bowed {
    <Remark width={width}>{wording.bowing(@name)}</Remark>
  } else if @call.is_empty() and @reply.is_empty() {
    <Remark width={width}>
      if @name is some(name) { "{name} opens" } else { "Your opening" }
    </Remark>
  } else {
    <Contour cards={@reply} call={@call} beat={game.beat}/>
    if not @call.is_empty() { <Blanks from={@reply.size} to={@call.size + 1}/> }
  }
}

view Remark(width: Int, children: view()) {
  <text class="remark" x={width / 2} y={lane_height / 2}>children()</text>
}
