import test_tabs { open_tab }
import ../helpers { words }

with test_tabs

test "the promise that's proved of Atuq is on Atuq's card" {
  tab = open_tab("/")
  expect words(tab, ".as-fox strong") == "Atuq, the fox"
  expect words(tab, ".as-fox .manner") == "Never spends more stamina than an answer needs."
}

test "Q'inti's card says what's tested of her play" {
  tab = open_tab("/")
  expect words(tab, ".as-hummingbird .manner")
    == "Adds steps on a whim, and answers whenever she can."
}
