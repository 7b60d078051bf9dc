// The evenings that the tests play. Moves are written as in "435 5121 bow", which is a dance of
// 4, 3, 5, its answer, and a bow. Those that several tests need are in evenings.json, which the
// scripts in test/ read too.
import json
import random
import ./model { every_answer, price }
import ./rules/evening { Move }
import ./rules/friends { Friends }
import ./rules/record { Record, dealt }
import ./rules/rivals { Rival }
import ./rules/rivals/options { thrifty_move }
import ./rules/sequence { Card }

// A deal, and the moves that have been made in it.
pub data Played { deal: u32, moves: Text }

pub fn Played.new(deal: u32, moves: Str = "") -> Played { Played { deal, moves } }

const catalog: [u8] = embed "evenings.json"

fn listed(name: Str) -> Played {
  all = json.parse(catalog)
  var exchanges = List<Text>()
  for exchange in all.at(name).at("exchanges").items() { exchanges.push(exchange.text()) }
  Played(u32(all.at(name).at("deal").int()), exchanges.join(" "))
}

pub const deal_16 = listed("deal_16")
pub const deal_2 = listed("deal_2")
pub const longest_answer = listed("longest_answer")
pub const dear_early = listed("dear_early")
pub const dear_last = listed("dear_last")

// The evening as it is just after these moves, where they first come.
pub fn Played.through(self, last: Str) -> Played {
  (earlier, some(_)) = " {@moves} ".cut_text(" {last} ") else panic("{last} isn't in {@moves}")
  Played(@deal, "{earlier} {last}".trim())
}

pub fn Played.before_last_bow(self) -> Played {
  Played(@deal, @moves.strip_suffix(" bow") else panic("{@moves} doesn't end with a bow"))
}

pub fn Played.against(self, rival: Rival) -> Record {
  Record { company: :rival(rival), deal: @deal, moves: moves_of(@moves) }
}

pub fn Played.between(self, first: Str, second: Str) -> Record {
  Record { company: :friends(Friends.named(first, second)), deal: @deal, moves: moves_of(@moves) }
}

pub fn cards_of(written: Str) -> List<Card> {
  List.filled_by(written.size, at => Card(Int(written[at] - '0')))
}

pub fn moves_of(written: Str) -> List<Move> {
  written.split(' ').list().filter(word => not word.is_empty()).map(word => match word {
    "bow" => Move.bow_out
    else => Move.dance(cards_of(word))
  })
}

// The record at each turn on which the player has to answer, in an evening with Atuq. This player
// dances any answer that they can afford, and so is often tired.
pub fn careless_turns(deal: u32) -> List<Record> {
  var played = dealt(deal), record = Record { company: :rival(:fox), deal }, turns = List<Record>()
  var whim = random.new(deal)
  while played.winner() is none {
    var move = thrifty_move(played)
    if played.current.turn() == :first {
      move = Rival.fox.choose(played)
    } else if played.current.call() is some(call) {
      turns.push(record)
      affordable = every_answer(call, played.second.hand)
        .filter(cards => price(cards) <= played.second.stamina)
      if whim.choice(affordable) is some(cards) { move = :dance(cards) }
    }

    played.play(move)
    record.moves.push(move)
  }

  turns
}

test "Atuq and a thrifty player make just the moves that are written for them" {
  played = each(deal_16, deal_2, longest_answer)
  var evening = dealt(played.deal)
  for move in moves_of(played.moves) {
    is_atuqs = evening.current.turn() == :first
    expect move == if is_atuqs { Rival.fox.choose(evening) } else { thrifty_move(evening) }
    evening.play(move)
  }
}
