const letter = "Subject: Vote no\n\nPlease VOTE,  against the\nbill. My café can’t open."

test "a phrase is found anywhere, whatever its case, spacing and punctuation" {
  phrase = each("vote no", "Vote against!", " the-bill ", "bill my", "CAFÉ can't", "open", letter)
  expect Phrase(phrase).is_in(Sentence(letter))
}

test "a phrase needs its whole words, in a row" {
  phrase = each("vote again", "ote no", "vote the bill", "against vote", "open now", "{letter} Bye")
  expect not Phrase(phrase).is_in(Sentence(letter))
}
