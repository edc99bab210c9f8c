// The words of a question and its choices, as they appear on the sheet.
import ./letters { Letter }
import ./questions { Place, Question, Search, Sought, Span }

pub const title = "The Quiz About Itself"

pub const instructions = [
  "Every question is about the answers to this quiz, and there is just one way to get them all right.",
  "You never have to guess. The vowels are A and E, and A is 2 letters from C.",
]

pub fn question_label(place: Place) -> Text { "Q{place + 1}" }

table search_name(search: Search) -> Str {
  :first    => "first"
  :last     => "last"
  :next     => "nearest later"
  :previous => "nearest earlier"
}

fn times_name(times: Size) -> Text {
  match times {
    1 => "once"
    2 => "twice"
    else => "{times} times"
  }
}

// Describes what's sought, after one of two verbs, as in "is answered B" or "has the same answer…".
fn described(sought: Sought, be: Str, have: Str) -> Text {
  match sought {
    :letter(letter) => "{be}answered {letter.text}"
    :vowel => "{be}answered with a vowel"
    :own_answer => "{have}the same answer as this one"
  }
}

// "The same answer as this one" could be read with this question or without it, so say which.
fn self_note(sought: Sought, span: Span, place: Place) -> Str {
  if sought is :own_answer and span.has(place) { " (This one counts.)" } else { "" }
}

pub fn prompt(question: Question, place: Place, quiz_size: Size) -> Text {
  match question {
    :locate(search, sought, _) => {
      note = self_note(sought, search.span(place, quiz_size), place)
      "Which is the {search_name(search)} question {described(sought, "", "with ")}?{note}"
    }
    :count(span, sought, _) => {
      among = if span.size() == quiz_size {
        "questions"
      } else {
        "of questions {span.start + 1} to {span.end}"
      }

      "How many {among} {described(sought, "are ", "have ")}?{self_note(sought, span, place)}"
    }
    :pick(sought, _) => "Which of these questions {described(sought, "is ", "has ")}?"
    :answer_to(other, _) => "What is the answer to question {other + 1}?"
    :distance(other, _) =>
      "How many letters is this answer from the answer to question {other + 1}?"
    :frequency(0, _) => "Which letter is never the answer?"
    :frequency(times, _) => "Which letter is the answer exactly {times_name(times)}?"
  }
}

// Returns what's printed beside `letter` in the question's row of choices.
pub fn choice_label(question: Question, letter: Letter) -> Text {
  index = Int(letter)
  match question {
    :locate(_, _, choices) => choices[index].map(place => question_label(place)) else "none"
    :pick(_, choices) => question_label(choices[index])
    :count(_, _, choices) | :distance(_, choices) => "{choices[index]}"
    :answer_to(_, choices) | :frequency(_, choices) => choices[index].text
  }
}
