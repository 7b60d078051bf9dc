{
  "deal_16": {
    "about": "It's tied after six exchanges, and the second dancer wins the tiebreak, by 54 to 36.",
    "deal": 16,
    "exchanges": [
      "435 5121 87873 769744 bow",
      "67 122 4889 14456 bow",
      "998 bow",
      "55 665 3322 99332 bow",
      "876 9866 54112 541133 bow",
      "44 777 bow",
      "989 3121 43655 989776 bow"
    ]
  },
  "deal_2": {
    "about": "The first dancer wins by 47 to 18.",
    "deal": 2,
    "exchanges": [
      "987 6532 76322 876116 bow",
      "99 556 7785 88979 bow",
      "11 bow",
      "33 444 bow",
      "321 5422 76555 bow",
      "44 221 8877 99887 bow"
    ]
  },
  "longest_answer": {
    "about": "The second dancer has 16 stamina and 1 1 6 7 7 9 9, and their answer would take seven cards and 24 stamina.",
    "deal": 5,
    "exchanges": ["32 212 6577 86779 412256 bow", "33 998 4432 bow", "43 988 9887 65545 433156"]
  },
  "dear_early": {
    "about": "In the second exchange, the second dancer has a long answer that's too dear.",
    "deal": 8,
    "exchanges": ["77 776 3321 bow", "11 998 3319 55123"]
  },
  "dear_last": {
    "about": "In the last exchange, the second dancer has a long answer that's too dear.",
    "deal": 164,
    "exchanges": [
      "12 265 7877 56113 bow",
      "33 666 8884 bow",
      "989 5177 32445 bow",
      "22 334 4496 11545 bow",
      "999 bow",
      "55 776 7736 33124"
    ]
  }
}
