test "each card is danced higher than the one below it" {
  for card in 2..=9 { expect of_card(card).height > of_card(card - 1).height }
}
