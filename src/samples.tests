// Helpers that several modules' tests share.
import ./board { Fact }
import ./letters { Letter, Letters }
import ./questions { Place, Quiz, Span }

// Reads a list of answers such as "ABBA".
pub fn answers_of(text: Str) -> List<Letter> {
  text.lower_ascii().char_list().map(char => Letter.from_name("{char}") else panic("not a letter"))
}

pub fn letters_of(text: Str) -> Letters { Letters.matching(letter => text.contains(letter.text)) }

pub fn fact(place: Place, letters: Str) -> Fact { Fact { place, letters: letters_of(letters) } }

// A quiz that's small enough to follow by hand. Its only solution is C A D.
pub fn small_quiz() -> Quiz {
  Quiz {
    questions: [
      :answer_to(1, [:b, :c, :a, :e, :d]),
      :answer_to(0, [:c, :b, :d, :a, :e]),
      :count(Span { start: 0, end: 3 }, :letter(:a), [0, 3, 4, 1, 2]),
    ],
  }
}
