import ./questions { Question, Span }
import ./reasoning { is_sound }
import ./samples { fact, small_quiz }

// Returns what question 1 tells us, in a quiz of six copies of it, as (givens, findings) pairs.
fn deduced(question: Question, known: [Fact]) -> List<(List<Fact>, List<Fact>)> {
  quiz = Quiz { questions: List.filled(6, question) }
  steps = available_steps(quiz, Board.knowing(6, known))
  expect steps.all(step => is_sound(quiz, step))
  steps
    .filter(step => step.witness() == 0 and step.argument is not :look_ahead(_, _, _))
    .map(step => (step.givens(), step.findings))
}

const first_b: Question = :locate(:first, :letter(:b), [3, 4, 0, 5, none])
const count_b: Question = :count(Span { start: 1, end: 5 }, :letter(:b), [0, 1, 2, 3, 4])

test "choices that defeat themselves are crossed out with nothing known" {
  expect deduced(first_b, []) == [([], [fact(0, "ACDE")]), ([], [fact(0, "ABDE")])]
}

test "what the remaining choices agree on is known before the answer is" {
  expect deduced(first_b, [fact(0, "AD")])
    == [([fact(0, "AD")], [fact(1, "ACDE"), fact(2, "ACDE")])]
}

test "a count that's been reached rules its letter out of the rest" {
  known = [fact(0, "B"), fact(2, "B")]
  expect deduced(count_b, known + [fact(4, "AC")]) == [(known, [fact(1, "ACDE"), fact(3, "ACDE")])]
}

test "a count that needs every remaining question settles them" {
  known = [fact(0, "D"), fact(2, "ACDE")]
  expect deduced(count_b, known) == [(known, [fact(1, "B"), fact(3, "B"), fact(4, "B")])]
}

test "looking ahead crosses out choices of two questions about each other" {
  steps = available_steps(small_quiz(), Board.blank(3))
  crossed_out = steps.filter_map(
    step => if step.argument is :look_ahead(choice, _, _) and choice.place == 0 {
      choice.letter
    } else {
      none
    }
  )
  expect crossed_out == [:a, :b, :d, :e]
}
