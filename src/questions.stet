// The kinds of question, and what makes a choice true. Everything else is judged against this.
import ./letters { Letter, Letters, letter_count }

// A question's position in its quiz. It counts from 0, where the sheet counts from 1.
pub type Place = Size

// The questions from `start` up to, but not including, `end`.
pub data Span { start: Place, end: Place }

pub fn Span.only(place: Place) -> Span { Span { start: place, end: place + 1 } }
pub fn Span.has(self, place: Place) -> Bool { @start <= place < @end }
pub fn Span.size(self) -> Int { @end - @start }

pub fn Span.places(self) -> List<Place> {
  List.filled_by(@size(), offset => Place(@start + offset))
}

// The answers that a question looks for. `own_answer` is the answer of the question that's asking.
pub type Sought = letter(Letter) | vowel | own_answer

pub fn Sought.letters(self, own_answer: Letter) -> Letters {
  match self {
    :letter(letter) => Letters.only(letter)
    :vowel => Letters.vowels()
    :own_answer => Letters.only(own_answer)
  }
}

pub table Search | runs_forward: Bool {
  first          | true
  last           | false
  next           | true
  previous       | false
}

// Returns the questions that a search covers, when the question at `place` asks for it.
pub fn Search.span(self, place: Place, quiz_size: Size) -> Span {
  match self {
    :first | :last => Span { start: 0, end: quiz_size }
    :next => Span { start: place + 1, end: quiz_size }
    :previous => Span { start: 0, end: place }
  }
}

// Each case ends with what its five choices offer, from A to E.
pub type Question =
  // Which is the first question answered B? A choice of none says that there's no such question.
  | locate(search: Search, sought: Sought, choices: [Place?; letter_count])
  // How many of questions 3 to 8 are answered B?
  | count(span: Span, sought: Sought, choices: [Size; letter_count])
  // Which of these questions is answered B?
  | pick(sought: Sought, choices: [Place; letter_count])
  // What is the answer to question 7?
  | answer_to(other: Place, choices: [Letter; letter_count])
  // How many letters apart are this answer and the answer to question 7?
  | distance(other: Place, choices: [Size; letter_count])
  // Which letter is the answer to exactly 2 questions?
  | frequency(times: Size, choices: [Letter; letter_count])

// Counts the questions in `span` that are answered with one of `letters`.
pub fn tally(answers: [Letter], span: Span, letters: Letters) -> Int {
  answers[span.start..span.end].count(answer => letters.has(answer))
}

// Returns the first or last question in `span` that's answered with one of `letters`.
pub fn locate(answers: [Letter], span: Span, letters: Letters, runs_forward: Bool) -> Place? {
  searched = answers[span.start..span.end]
  offset = if runs_forward {
    searched.find_where(answer => letters.has(answer))
  } else {
    searched.find_last_where(answer => letters.has(answer))
  }

  span.start + (try offset)
}

// Reports whether choice `letter` of this question, which stands at `place`, is true of `answers`.
pub fn Question.is_true(self, place: Place, letter: Letter, answers: [Letter]) -> Bool {
  require place < answers.size and @fits(place, answers.size)
  claim never panics

  own_answer = answers[place]
  index = Int(letter)
  match self {
    :locate(search, sought, choices) => {
      span = search.span(place, answers.size)
      locate(answers, span, sought.letters(own_answer), search.runs_forward) == choices[index]
    }
    :count(span, sought, choices) =>
      tally(answers, span, sought.letters(own_answer)) == choices[index]
    :pick(sought, choices) => sought.letters(own_answer).has(answers[choices[index]])
    :answer_to(other, choices) => answers[other] == choices[index]
    :distance(other, choices) => own_answer.distance(answers[other]) == choices[index]
    :frequency(times, choices) => answers.count(answer => answer == choices[index]) == times
  }
}

// Reports whether this question can stand at `place`: it mentions only questions that the quiz has,
// and a search offers only questions that it covers.
pub fn Question.fits(self, place: Place, quiz_size: Size) -> Bool {
  require place < quiz_size
  claim never panics

  match self {
    :locate(search, _, choices) =>
      choices.all(choice => choice is not some(found) or search.span(place, quiz_size).has(found))
    :count(span, _, _) => span.start <= span.end <= quiz_size
    :pick(_, choices) => choices.all(other => other < quiz_size)
    :answer_to(other, _) | :distance(other, _) => other < quiz_size
    :frequency(_, _) => true
  }
}

pub data Quiz { questions: List<Question> }
  where every place in 0..questions.size { questions[place].fits(place, questions.size) }

pub fn Quiz.size(self) -> Size { @questions.size }

// `answers` is a whole list that gets the question at `place` right, and perhaps no other.
pub spec fn Quiz.is_right_at(self, place: Place, answers: [Letter]) -> Bool {
  answers.size == @size()
    and place < @size()
    and @questions[place].is_true(place, answers[place], answers)
}

// Reports whether `answers` gets every question right.
pub fn Quiz.is_consistent(self, answers: [Letter]) -> Bool {
  claim never panics

  answers.size == @size()
    and every place in 0..@size() { @questions[place].is_true(place, answers[place], answers) }
}
