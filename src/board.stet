// What a solver knows so far: the letters that are still possible for each question.
import ./conditions { Condition }
import ./letters { Letter, Letters }
import ./questions { Place }

// The answer to the question at `place` is one of `letters`.
pub data Fact { place: Place, letters: Letters }

pub spec fn Fact.holds(self, answers: [Letter]) -> Bool {
  @place < answers.size and @letters.has(answers[@place])
}

pub fn Fact.negation(self) -> Fact { Fact { place: @place, letters: @letters.complement() } }

pub fn Fact.implies(self, other: Fact) -> Bool {
  @place == other.place and @letters.is_within(other.letters)
}

pub spec fn crosses_out(findings: [Fact], place: Place, letter: Letter) -> Bool {
  any finding in findings { finding.place == place and not finding.letters.has(letter) }
}

pub data Board { possible: List<Letters> }

pub fn Board.blank(quiz_size: Size) -> Board {
  Board { possible: List.filled(quiz_size, Letters.full()) }
}

// Returns a board that holds these facts and no others.
pub fn Board.knowing(quiz_size: Size, facts: [Fact]) -> Board {
  claim result.size() == quiz_size
  claim every answers: List<Letter> {
    if answers.size == quiz_size and every fact in facts { fact.holds(answers) } {
      result.allows(answers)
    }
  }

  var board = Board.blank(quiz_size)
  board.learn_all(facts)
  board
}

pub fn Board.size(self) -> Size { @possible.size }

// Reports whether `answers` is one of the lists that haven't been ruled out.
pub spec fn Board.allows(self, answers: [Letter]) -> Bool {
  answers.size == @possible.size
    and every place in 0..answers.size { @possible[place].has(answers[place]) }
}

// Every letter that's left on this board is left on `other` too.
pub spec fn Board.is_within(self, other: Board) -> Bool {
  @possible.size == other.possible.size
    and every place in 0..@possible.size { @possible[place].is_within(other.possible[place]) }
}

// Returns a question's answer, once it's the only letter left.
pub fn Board.answer(self, place: Place) -> Letter? {
  require place < @size()
  claim never panics

  @possible[place].single()
}

// Returns the questions that have no answer yet.
pub fn Board.open_places(self) -> List<Place> {
  var places = List<Place>()
  for place in 0..@size() {
    if @answer(place) is none { places.push(place) }
  }

  places
}

pub fn Board.choices_left(self) -> Int { @possible.sum(left => left.size()) }

pub fn Board.knows(self, fact: Fact) -> Bool { @possible[fact.place].is_within(fact.letters) }

pub fn Board.learn(edit self, fact: Fact) {
  @possible[fact.place] = @possible[fact.place].intersection(fact.letters)
}

pub fn Board.learn_all(edit self, facts: [Fact]) {
  claim @size() == (old self).size()
  claim every place in 0..@size() {
    every letter: Letter {
      @possible[place].has(letter)
        == ((old @possible)[place].has(letter) and not crosses_out(facts, place, letter))
    }
  }

  for fact in facts { @learn(fact) }
}

// Returns how many questions in the condition's span are sure to count toward it.
pub fn Board.fewest(self, condition: Condition) -> Int {
  @possible[condition.span.start..condition.span.end].count(
    left => left.is_within(condition.letters)
  )
}

// Returns how many questions in the condition's span could still count toward it.
pub fn Board.most(self, condition: Condition) -> Int {
  @possible[condition.span.start..condition.span.end].count(
    left => left.overlaps(condition.letters)
  )
}

// Reports whether the condition can no longer be met.
pub fn Board.breaks(self, condition: Condition) -> Bool {
  require condition.fits(@size())
  claim every answers: List<Letter> {
    if result and @allows(answers) { not condition.holds(answers) }
  }

  @fewest(condition) > condition.count or @most(condition) < condition.count
}
