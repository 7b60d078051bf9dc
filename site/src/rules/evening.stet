// The whole contest. `Evening.play` is the only way to change one.
import json { Json }
import ./dancer { Dancer }
import ./exchange { Exchange, Side, longest_opening }
import ./sequence { Card, cost, differences, first_slip, holds, is_answer }

pub const exchanges_in_an_evening = 6
pub const rest_after_bowing = 8
pub const rest_after_winning = 4

pub type Move = dance(List<Card>) | bow_out
pub Move is Json

pub type Refusal =
  | evening_over
  | must_open
  | not_in_hand
  | slip(at: Int)
  | too_short(missing: Int)
  | too_long
  | too_tired

pub type Evening {
  pub readonly first: Dancer,
  pub readonly second: Dancer,
  pub readonly current: Exchange,
  pub readonly past: List<Exchange>,
}
  // The first dancer opens the evening, and then the two take turns to.
  claim every i, ended in @past { (ended.opener == :first) == (i % 2 == 0) }
  claim (@current.opener == :first) == (@past.size % 2 == 0)
  // Nobody bows out instead of opening, so every exchange is worth some applause.
  claim every ended in @past { ended.sequences.size > 0 }
  // There's a seventh exchange only after a tie, and it settles the evening.
  claim @past.size <= 7
  claim if @past.size == 7 { is_tied(@past[..6]) and not is_tied(@past) }
  claim if @past.size >= 6 and @current.sequences.size > 0 { is_tied(@past) }

spec fn is_tied(exchanges: [Exchange]) -> Bool {
  earned(exchanges, :first) == earned(exchanges, :second)
}

// An evening is at most seven exchanges, each of at most eight dances and a bow.
spec fn Evening.most_moves_left(self) -> Int {
  claim 0 <= result <= 63

  9 * (7 - @past.size) - @current.sequences.size
}

spec fn earned(exchanges: [Exchange], side: Side) -> Int {
  exchanges.sum(exchange => exchange.earns(side))
}

pub fn Evening.new(first: Dancer, second: Dancer) -> Evening {
  claim identical(result.first, first) and identical(result.second, second)
  claim result.past.is_empty() and result.current.sequences.is_empty()
  claim result.current.turn() == :first

  Evening { first, second, current: Exchange(:first), past: [] }
}

pub fn Evening.dancer(self, side: Side) -> read Dancer {
  claim identical(result, match side {
    :first => @first
    :second => @second
  })

  if side == :first { @first } else { @second }
}

// The dancer whose turn it is. Claims spell this out, so that a slip here would break their proofs.
pub fn Evening.mover(self) -> read Dancer { @dancer(@current.turn()) }

pub fn Evening.applause(self, side: Side) -> Int {
  claim result == earned(@past, side)
  claim 0 <= result <= 7 * 64
  claim never panics

  @past.sum(exchange => if exchange.winner() == side { exchange.applause() } else { 0 })
}

// Who gets the closing solo. A tie after the last exchange is settled by one more.
pub fn Evening.winner(self) -> Side? {
  claim if result is some(side) { earned(@past, side) > earned(@past, side.other()) }
  claim (result is none) == (@past.size < 6 or is_tied(@past))
  claim if @past.size >= 7 { result is not none }
  claim never panics

  lead = @applause(:first) - @applause(:second)
  if @past.size < exchanges_in_an_evening or lead == 0 { return none }
  if lead > 0 { :first } else { :second }
}

// The closing solo strings together the sequences with which the winner won their exchanges.
pub fn Evening.solo(self) -> List<Card> {
  claim match @winner() {
    some(side) => result == @past.flat_map(ended => ended.last_word_of(side))
    none => result.is_empty()
  }

  soloist = @winner() else return []
  @past.flat_map(ended => if ended.winner() == soloist { ended.call() else [] } else { [] })
}

// Why the dancer whose turn it is can't make this move, or none if they can.
pub fn Evening.refusal(self, move: Move) -> Refusal? {
  spec mover = @dancer(@current.turn())
  spec is_allowed = match move {
    :dance(cards) =>
      @current.allows(cards) and holds(mover.hand, cards) and differences(cards) <= mover.stamina
    :bow_out => @current.sequences.size > 0
  }

  claim (result is none) == (@winner() is none and is_allowed)
  claim never panics

  if @winner() is not none { return :evening_over }
  :dance(cards) = move else return if @current.call() is none { :must_open } else { none }
  if fault_in_shape(cards, @current.call()) is some(fault) { return fault }

  dancer = @mover()
  if not holds(dancer.hand, cards) { return :not_in_hand }
  if cost(cards) > dancer.stamina { return :too_tired }
  none
}

fn fault_in_shape(cards: [Card], previous: List<Card>?) -> Refusal? {
  call = previous else {
    if cards.is_empty() { return :too_short(1) }
    return if cards.size > longest_opening { :too_long } else { none }
  }

  if is_answer(cards, call) { return none }
  if first_slip(cards, call) is some(at) { return :slip(at) }
  if cards.size <= call.size { :too_short(call.size + 1 - cards.size) } else { :too_long }
}

// Makes a move for the dancer whose turn it is.
pub fn Evening.play(edit self, move: Move) {
  spec before = old self
  spec side = before.current.turn()
  claim succeeds == (before.refusal(move) is none)
  claim if fails { identical(self, before) }
  claim never panics
  claim terminates

  // Nobody can draw an evening out for ever.
  claim if succeeds { @most_moves_left() < before.most_moves_left() }

  // A dance costs its dancer the exact differences, and leaves the other dancer as they were.
  claim if succeeds and move is :dance(cards) {
    @dancer(side).stamina == before.dancer(side).stamina - differences(cards)
      and @dancer(side).has_drawn(before.dancer(side), cards)
      and identical(@dancer(side.other()), before.dancer(side.other()))
      and @current.sequences == before.current.sequences + [cards]
      and @current.turn() == side.other()
      and identical(@past, before.past)
  }

  // Bowing out gives up this exchange's applause and no more, and is the better rest.
  claim if succeeds and move is :bow_out {
    @applause(side) == before.applause(side)
      and @applause(side.other()) == before.applause(side.other()) + before.current.cards_laid()
      and @dancer(side).stamina == min(before.dancer(side).stamina + 8, 20)
      and @dancer(side.other()).stamina == min(before.dancer(side.other()).stamina + 4, 20)
  }

  // After a bow both dancers keep every card, and draw from their own piles by their new stamina.
  claim if succeeds and move is :bow_out {
    @first.has_drawn(before.first, []) and @second.has_drawn(before.second, [])
  }

  // The exchange joins the past ones, and the dancer who didn't open it opens the next.
  claim if succeeds and move is :bow_out {
    @past == before.past + [before.current]
      and @current.sequences.is_empty()
      and @current.turn() != before.current.opener
  }

  if @refusal(move) is some(reason) { fail reason }

  is_first = @current.turn() == :first
  match move {
    :dance(cards) => {
      if is_first { @first.dance(cards) } else { @second.dance(cards) }
      @current.add(cards)
    }
    :bow_out => {
      @first.rest(if is_first { rest_after_bowing } else { rest_after_winning })
      @second.rest(if is_first { rest_after_winning } else { rest_after_bowing })
      next = Exchange(@current.opener.other())
      @past.push(replace(edit @current, next))
    }
  }
}

// The same evening with other dancers in it, for a rival to think ahead with.
pub fn Evening.recast(self, first: Dancer, second: Dancer) -> Evening {
  Evening { ..self, first, second }
}

// However tired or unlucky a dancer is, they can bow out, or else open with a single card.
pub proof fn nobody_is_ever_stuck(evening: Evening) {
  require evening.winner() is none
  claim evening.refusal(:bow_out) is none
    or evening.refusal(:dance([evening.dancer(evening.current.turn()).hand[0]])) is none
}
