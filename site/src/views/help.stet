import widgets/dialog { Dialog }
import widgets/shortcuts
import ../art/contour { Contour, ShapeLabels }
import ../keys
import ../rules/dancer { full_stamina, hand_limit, stamina_per_card }
import ../rules/evening { exchanges_in_an_evening, rest_after_bowing, rest_after_winning }
import ../rules/friends { hints_each }
import ../rules/sequence { Card, cost, is_answer, shape }
import ../wording { listed }

const call: List<Card> = [3, 7, 7, 4]
const answer: List<Card> = [6, 8, 8, 5, 6]

expect is_answer(answer, call)

pub view Help(on.close) {
  <Dialog class="help" aria-label="How to play" on.close={on.close()}>
    <h2 tabindex="-1" autofocus>"How to play"</h2>
    <div class="halves">
      <Rules/>
      <div>
        <Example/>
        <div class="keys wide-only">
          <p>"Type a card's number to lay it, and Enter to dance."</p>
          <shortcuts.Sheet commands={keys.named_commands}/>
        </div>
      </div>
    </div>
    <p class="friends">
      <b>"Play a friend "</b>
      "on one screen, by the same rules. Every turn begins covered: pass the screen, and look away "
      "while they show their hand. You each have {hints_each} hints for the evening, and asking again "
      "in the same turn is free. If you bow out, you're told what you missed when you next show your "
      "hand, or at once if the evening is over. A rematch swaps who opens."
    </p>
    <footer>
      <small>
        "In Peru's danza de tijeras, dancers ring a pair of iron blades and take turns outdoing each "
        "other, to harp and violin, for hours. This game borrows that idea. Its moves are invented."
      </small>
      <button class="primary" on.click={on.close()}>"Got it"</button>
    </footer>
  </Dialog>
}

view Rules() {
  <ol>
    <li><b>"Open. "</b>"You take turns to open an exchange, with one to three cards."</li>
    <li>
      <b>"Answer, and add a step. "</b>
      "Match every rise, fall and repeat of the last sequence, with any numbers. Then lay one more "
      "card. Your rival has to match that step too, so make it an awkward one."
    </li>
    <li>
      <b>"Pay for your jumps. "</b>
      "Each step costs the difference between its two cards, out of {full_stamina} stamina. Then you "
      "draw one card, and another for every {stamina_per_card} stamina left, up to a hand of {hand_limit}."
    </li>
    <li>
      <b>"Bow out "</b>
      "if you can't answer, or would rather not. The other dancer wins one applause for every card in "
      "the exchange. You regain {rest_after_bowing} stamina to their {rest_after_winning}, and you both draw. "
      "Then you're told whether you had an answer, and which was the cheapest."
    </li>
    <li>
      <b>"Win the solo "</b>
      "with the most applause after {exchanges_in_an_evening} exchanges. A tie goes to one more."
    </li>
  </ol>
}

view Example() {
  <figure>
    <svg viewBox="0 10 360 215" aria-hidden="true">
      <g class="first"><Contour cards={call}/></g>
      <g transform="translate(0 118)"><ShapeLabels steps={shape(call)}/></g>
      <g class="second" transform="translate(0 140)"><Contour cards={answer}/></g>
    </svg>
    <figcaption>
      "{listed(answer)} answers {listed(call)}, and costs {cost(answer)} stamina."
    </figcaption>
  </figure>
}
