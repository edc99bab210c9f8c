// The five letters that label a question's choices, and sets of them.

pub table Letter | text: Str {
  a              | "A"
  b              | "B"
  c              | "C"
  d              | "D"
  e              | "E"
}

pub const letter_count = 5

pub fn Letter.is_vowel(self) -> Bool { self is :a | :e }

// Returns how far apart two letters are in the alphabet, so A is 2 from C.
pub fn Letter.distance(self, other: Letter) -> Int { (Int(self) - Int(other)).abs() }

pub data Letters { a: Bool, b: Bool, c: Bool, d: Bool, e: Bool }

pub fn Letters.matching(is_member: fn(Letter) -> Bool) -> Letters {
  Letters {
    a: is_member(:a),
    b: is_member(:b),
    c: is_member(:c),
    d: is_member(:d),
    e: is_member(:e),
  }
}

pub fn Letters.full() -> Letters { Letters.matching(_ => true) }
pub fn Letters.empty() -> Letters { Letters.matching(_ => false) }
pub fn Letters.only(letter: Letter) -> Letters { Letters.matching(other => other == letter) }
pub fn Letters.vowels() -> Letters { Letters.matching(letter => letter.is_vowel()) }

pub fn Letters.has(self, letter: Letter) -> Bool {
  match letter {
    :a => @a
    :b => @b
    :c => @c
    :d => @d
    :e => @e
  }
}

pub fn Letters.complement(self) -> Letters { Letters.matching(letter => not @has(letter)) }

pub fn Letters.intersection(self, other: Letters) -> Letters {
  Letters.matching(letter => @has(letter) and other.has(letter))
}

pub fn Letters.union(self, other: Letters) -> Letters {
  Letters.matching(letter => @has(letter) or other.has(letter))
}

pub fn Letters.is_empty(self) -> Bool { self == Letters.empty() }
pub fn Letters.is_within(self, other: Letters) -> Bool { @intersection(other) == self }
pub fn Letters.overlaps(self, other: Letters) -> Bool { not @intersection(other).is_empty() }
pub fn Letters.size(self) -> Int { Letter.all.count(letter => @has(letter)) }
pub fn Letters.list(self) -> List<Letter> { Letter.all.filter(letter => @has(letter)) }

// Returns the set's letter, if it has exactly one.
pub fn Letters.single(self) -> Letter? {
  for letter in Letter.all {
    if self == Letters.only(letter) { return letter }
  }

  none
}

expect Letter.a.distance(:c) == 2 and Letter.e.distance(:a) == 4
expect Letters.vowels().list() == [:a, :e]

test "sets agree with their lists of letters" (left: Letters, right: Letters) {
  shared_letters = left.list().filter(letter => right.list().has(letter))
  expect left.intersection(right).list() == shared_letters
  expect left.overlaps(right) == (shared_letters.size > 0)
  expect left.is_within(right) == (shared_letters == left.list())
  expect left.union(right).size() == left.size() + right.size() - shared_letters.size
  expect left.complement().size() == letter_count - left.size()
  expect left.single() == if left.size() == 1 { left.list().first() } else { none }
}
