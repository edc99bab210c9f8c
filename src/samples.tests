// Helpers that several modules' tests share.
import ./board { Fact }
import ./letters { Letter, Letters }
import ./puzzles { Puzzle, certify }
import ./questions { Place, Quiz, Span }
import ./solver { solve }
import ./steps { Choice, Evidence, Step }

// Reads a list of answers such as "ABBA".
pub fn answers_of(text: Str) -> List<Letter> {
  text.lower_ascii().char_list().map(char => Letter.from_name("{char}") else panic("not a letter"))
}

pub fn letters_of(text: Str) -> Letters { Letters.matching(letter => text.contains(letter.text)) }

pub fn fact(place: Place, letters: Str) -> Fact { Fact { place, letters: letters_of(letters) } }

pub fn choice(place: Place, letter: Letter) -> Choice { Choice { place, letter } }

// A step that crosses out `choices`, and nothing else.
pub fn rejection(choices: Fact, evidence: Evidence) -> Step {
  Step { argument: :rejection(choices, evidence), findings: [choices.negation()] }
}

// A step that crosses out the `first` choice, and nothing else.
pub fn look_ahead(first: Choice, forced: Choice, evidence: Evidence) -> Step {
  Step { argument: :look_ahead(first, forced, evidence), findings: [first.fact().negation()] }
}

// All of the small quiz's questions.
pub const whole = Span { start: 0, end: 3 }

// A quiz that's small enough to follow by hand. Its only solution is C A D.
pub fn small_quiz() -> Quiz {
  Quiz {
    questions: [
      :answer_to(1, [:b, :c, :a, :e, :d]),
      :answer_to(0, [:c, :b, :d, :a, :e]),
      :count(whole, :letter(:a), [0, 3, 4, 1, 2]),
    ],
  }
}

// The nine steps that the solver finds for the small quiz.
pub fn small_steps() -> List<Step> { solve(small_quiz()).steps }

// Certifies the small quiz, with those steps or with others.
pub fn small_puzzle(steps: [Step] = small_steps()) -> Puzzle {
  certify(small_quiz(), answers_of("CAD"), steps)
}
