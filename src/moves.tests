const letter = "Subject: Vote no\n\nPlease VOTE,  against the\nbill. My café can’t open."

test "a phrase is found anywhere, whatever its case, spacing and punctuation" {
  phrase = each("vote no", "Vote against!", " the-bill ", "bill my", "CAFÉ can't", "open", letter)
  expect Phrase(phrase).is_in(Sentence(letter))
}

test "a phrase needs its whole words, in a row" {
  phrase = each("vote again", "ote no", "vote the bill", "against vote", "open now", "{letter} Bye")
  expect not Phrase(phrase).is_in(Sentence(letter))
}

test "a letter follows each split of the campaign that it's in by then" {
  moves: List<Move> = [
    :split(0, 1, Phrase("a")),
    :split(0, 2, Phrase("b")),
    :split(1, 3, Phrase("c")),
  ]
  expect ["c", "b a", "b c", "a b c"].map(text => follow(moves, 0, text)) == [0, 1, 2, 3]
  expect follow(moves, 4, "a b c") == 4
}

test "a letter follows a split of the kept campaign only if that came after the merge" {
  (split, merge) = (Move.split(0, 2, Phrase("a")), Move.merge(1, 0))
  expect follow([split, merge], 1, "a") == 0 and follow([merge, split], 1, "a") == 2
}
