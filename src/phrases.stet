// The clauses that a key's sentences are made of.
import ./board { Fact }
import ./letters { Letters }
import ./questions { Place, Quiz, Search, Span }
import ./wording { question_label }

// Joins items as in "A, B or C".
pub fn series(items: [Text], conjunction: Str) -> Text {
  require items.size > 0

  if items.size == 1 { return items[0] }
  "{items[..items.size - 1].join(", ")} {conjunction} {items[items.size - 1]}"
}

pub fn either(letters: Letters) -> Text {
  series(letters.list().map(letter => "{letter.text}"), "or")
}

pub fn span_label(span: Span) -> Text { "Q{span.start + 1}–Q{span.end}" }

// Names questions that are in rising order, and shortens long runs, as in "Q1–Q4 and Q7".
pub fn places_label(places: [Place]) -> Text {
  var labels = List<Text>(), at = 0
  while at < places.size {
    var run = 1
    while at + run < places.size and places[at + run] == places[at] + run { run += 1 }
    if run < 4 { run = 1 }
    span = Span { start: places[at], end: places[at] + run }
    labels.push(if run == 1 { question_label(span.start) } else { span_label(span) })
    at += run
  }

  series(labels, "and")
}

// Says what one answer is, or several are, as in "B or D", "not C" or "a vowel".
pub fn letters_label(letters: Letters, is_plural: Bool) -> Text {
  vowels = if is_plural { "vowels" } else { "a vowel" }
  if letters == Letters.vowels() { return vowels }
  if letters == Letters.vowels().complement() { return "not {vowels}" }
  if letters.complement().single() is some(letter) { return "not {letter.text}" }
  either(letters)
}

// Returns a clause for each set of letters in the facts, as in "Q1 and Q2 are not B".
pub fn fact_clauses(facts: [Fact]) -> List<Text> {
  var clauses = List<Text>()
  for letters, alike in facts.group_by(fact => fact.letters) {
    places = Set.of(alike.map(fact => fact.place)).keys().sorted()
    verb = if places.size > 1 { "are" } else { "is" }
    clauses.push("{places_label(places)} {verb} {letters_label(letters, places.size > 1)}")
  }

  clauses
}

// Returns what has to be so if one of the `chosen` choices of a question is right.
pub fn statement(quiz: Quiz, place: Place, chosen: Letters) -> Text {
  letters = chosen.list()
  indexes = letters.map(letter => Int(letter))
  match quiz.questions[place] {
    // These ask about a different letter for each choice, so their choices share no words.
    :locate(_, :own_answer, _)
          | :count(_, :own_answer, _)
          | :pick(:own_answer, _)
          | :frequency(_, _) if letters.size > 1 => {
      series(letters.map(letter => statement(quiz, place, Letters.only(letter))), "or")
    }
    :locate(search, sought, choices) => {
      search_statement(
        search,
        place,
        sought.letters(letters[0]),
        indexes.map(index => choices[index]),
      )
    }
    :count(span, sought, choices) => {
      part = if span.size() == quiz.size() { none } else { span }
      count_statement(part, sought.letters(letters[0]), indexes.map(index => choices[index]))
    }
    :frequency(times, choices) => count_statement(none, Letters.only(choices[indexes[0]]), [times])
    :pick(sought, choices) => {
      named = series(indexes.map(index => question_label(choices[index])), "or")
      "{named} is {letters_label(sought.letters(letters[0]), false)}"
    }
    :answer_to(other, choices) => {
      named = Letters.matching(letter => indexes.any(index => choices[index] == letter))
      "{question_label(other)} is {either(named)}"
    }
    :distance(other, choices) => {
      gaps = letters.map(
        letter => "{choices[Int(letter)].with_noun("letter", "letters")} from {letter.text}"
      )
      "{question_label(other)} is {series(gaps, "or")}"
    }
  }
}

fn search_statement(search: Search, place: Place, sought: Letters, results: [Place?]) -> Text {
  noun = if sought == Letters.vowels() { "vowel" } else { either(sought) }
  limit = match search {
    :first | :last => ""
    :next => " after {question_label(place)}"
    :previous => " before {question_label(place)}"
  }

  found = results.filter_map(result => result).sorted().map(other => question_label(other))
  if found.is_empty() { return "there is no {noun}{limit}" }
  end = if search.runs_forward { "first" } else { "last" }
  or_none = if found.size < results.size { ", or there is none" } else { "" }
  "the {end} {noun}{limit} is {series(found, "or")}{or_none}"
}

// `part` is none for a count of the whole quiz.
fn count_statement(part: Span?, sought: Letters, counts: [Size]) -> Text {
  is_plural = counts != [0] and counts != [1]
  amount = "exactly {series(counts.sorted().map(count => "{count}"), "or")}"
  subject = match part {
    some(span) => "{if counts == [0] { "none" } else { amount }} of {span_label(span)}"
    none if counts == [0] => "no answer"
    none => "{amount} {if is_plural { "answers" } else { "answer" }}"
  }

  "{subject} {if is_plural { "are" } else { "is" }} {letters_label(sought, is_plural)}"
}
