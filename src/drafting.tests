import ./samples { answers_of }
import ./wording { choice_label }

test "a drafted question has five different choices, and only the hidden answer is true" (
  seed: u32,
  style: Style,
  first_five: [Letter; 5],
  rest: List<Letter>,
) {
  answers = first_five[..] + rest
  var rng = random.new(seed)
  place = rng.below(answers.size)
  question = draft(edit rng, style, place, answers) else return

  expect question.fits(place, answers.size)
  expect Letter.all.filter(letter => question.is_true(place, letter, answers)) == [answers[place]]
  expect Set.of(Letter.all.map(letter => choice_label(question, letter))).size == letter_count
}

test "every style can be drafted" {
  style = each(Style.all)
  var rng = random.new(1), drafted = 0
  for _ in 0..20 {
    if draft(edit rng, style, 3, answers_of("BACBEABDCB")) is not none { drafted += 1 }
  }

  expect drafted >= 3
}
