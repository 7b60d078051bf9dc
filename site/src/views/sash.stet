// The evening as a woven sash. Each exchange dyes one panel in its winner's color, and leaves there
// the shape that went unanswered.
import ../game
import ../rules/evening { exchanges_in_an_evening }
import ../rules/exchange { Exchange }
import ../rules/sequence { Card }
import ../wording

pub view Sash() {
  <ol class="sash" aria-label="The evening's exchanges">
    for index in 0..max(exchanges_in_an_evening, game.exchange_index + 1) {
      if game.evening.past.get(index) is some(ended) {
        <Woven ended={ended}/>
      } else {
        <li class.now={index == game.exchange_index}><span>{wording.hours[index]}</span></li>
      }
    }
  </ol>
}

view Woven(ended: Exchange) {
  live name = game.label_of(ended.winner())

  <li class="woven {ended.winner().name}" class.friend={game.company is :friends(_)}>
    <svg viewBox="-4 -3 78 24" aria-hidden="true">
      <polyline points={zigzag(ended.call() else [])}/>
    </svg>
    <span class="name">{@name}</span>
    <span class="won">" +{ended.applause()}"</span>
  </li>
}

// Centered in a width of 70, which the longest sequence fills.
fn zigzag(cards: [Card]) -> Text {
  left = 40 - 5 * cards.size
  List.filled_by(cards.size, at => "{left + 10 * at},{19 - 2 * cards[at]}").join(" ")
}
