// What a choice commits you to. Every choice of every kind of question comes down to a few counts,
// so the reasoning only has to know about counts.
import ./letters { Letter, Letters }
import ./questions { Place, Question, Quiz, Span, tally }

// Exactly `count` of the questions in `span` are answered with one of `letters`.
pub data Condition { span: Span, letters: Letters, count: Size }

fn Condition.answered(place: Place, letters: Letters) -> Condition {
  Condition { span: Span.only(place), letters, count: 1 }
}

fn Condition.absent(span: Span, letters: Letters) -> Condition {
  Condition { span, letters, count: 0 }
}

pub fn Condition.fits(self, quiz_size: Size) -> Bool { @span.start <= @span.end <= quiz_size }

pub fn Condition.holds(self, answers: [Letter]) -> Bool {
  require @fits(answers.size)
  claim never panics

  tally(answers, @span, @letters) == @count
}

// Returns the conditions for a search of `span` to end at `found`.
fn search_conditions(
  span: Span,
  letters: Letters,
  runs_forward: Bool,
  found: Place?,
) -> List<Condition> {
  place = found else return [Condition.absent(span, letters)]
  passed = if runs_forward {
    Span { ..span, end: place }
  } else {
    Span { ..span, start: place + 1 }
  }

  [Condition.answered(place, letters), Condition.absent(passed, letters)]
}

// Returns what has to hold for `letter` to be a right answer to the question at `place`.
pub fn conditions_of(quiz: Quiz, place: Place, letter: Letter) -> List<Condition> {
  require place < quiz.size()
  claim every condition in result { condition.fits(quiz.size()) }
  claim every answers: List<Letter> {
    if answers.size == quiz.size() and answers[place] == letter {
      quiz.questions[place].is_true(place, letter, answers)
        == every condition in result { condition.holds(answers) }
    }
  }

  index = Int(letter)
  match quiz.questions[place] {
    :locate(search, sought, choices) => {
      span = search.span(place, quiz.size())
      search_conditions(span, sought.letters(letter), search.runs_forward, choices[index])
    }
    :count(span, sought, choices) => [
      Condition { span, letters: sought.letters(letter), count: choices[index] },
    ]
    :pick(sought, choices) => [Condition.answered(choices[index], sought.letters(letter))]
    :answer_to(other, choices) => [Condition.answered(other, Letters.only(choices[index]))]
    :distance(other, choices) => [
      Condition.answered(other, Letters.matching(far => letter.distance(far) == choices[index])),
    ]
    :frequency(times, choices) => [
      Condition {
        span: Span { start: 0, end: quiz.size() },
        letters: Letters.only(choices[index]),
        count: times,
      },
    ]
  }
}
