// A slow model of the rating, from the words in README.md and NOTES.md. It tries every list of
// answers, so it suits only small quizzes, and it knows nothing of conditions, boards or the
// solver.
import ./letters { Letter }
import ./questions { Place, Question, Quiz, Sought }
import ./steps { Choice }

// The letters that are still standing for each question.
pub type Standing = List<List<Letter>>

fn lists_from(standing: Standing) -> List<List<Letter>> {
  var lists: List<List<Letter>> = [[]]
  for letters in standing {
    lists = lists.flat_map(list => letters.map(letter => list + [letter]))
  }

  lists
}

fn is_right(quiz: Quiz, place: Place, list: [Letter]) -> Bool {
  quiz.questions[place].is_true(place, list[place], list)
}

pub fn plainly_deduced(quiz: Quiz, start: Standing) -> Standing {
  var standing = copy start
  loop {
    before = copy standing
    for source in 0..quiz.size() {
      right = lists_from(standing).filter(list => is_right(quiz, source, list))
      for place in 0..quiz.size() {
        standing[place].retain(letter => right.any(list => list[place] == letter))
      }
    }

    if standing == before { return standing }
  }
}

fn one_letter(sought: Sought, own_answer: Letter) -> Letter? {
  match sought {
    :letter(letter) => letter
    :own_answer => own_answer
    :vowel => none
  }
}

// Returns the answer that choice `letter` names, if it names one.
fn named_by(question: Question, letter: Letter) -> Choice? {
  index = Int(letter)
  match question {
    :locate(_, sought, choices) => Choice {
      place: try choices[index],
      letter: try one_letter(sought, letter),
    }
    :pick(sought, choices) => Choice {
      place: choices[index],
      letter: try one_letter(sought, letter),
    }
    :answer_to(other, choices) => Choice { place: other, letter: choices[index] }
    :distance(other, choices) => {
      [far] = Letter.all.filter(far => letter.distance(far) == choices[index]) else return none
      Choice { place: other, letter: far }
    }
    :count(_, _, _) | :frequency(_, _) => none
  }
}

pub fn looked_ahead(quiz: Quiz, standing: Standing) -> Standing {
  lists = lists_from(standing)
  List.filled_by(quiz.size(), place => standing[place].filter(letter => {
    named = named_by(quiz.questions[place], letter) else return true
    named.place == place
      or lists.any(
        list => list[place] == letter
          and list[named.place] == named.letter
          and is_right(quiz, named.place, list)
      )
  }))
}

// Fails the test if the quiz needs a guess.
pub fn count_stalls(quiz: Quiz) -> Int {
  var standing = plainly_deduced(quiz, List.filled(quiz.size(), copy Letter.all[..])), stalls = 0
  while standing.any(letters => letters.size > 1) {
    stalls += 1
    next = looked_ahead(quiz, standing)
    expect next != standing
    standing = plainly_deduced(quiz, next)
  }

  stalls
}
