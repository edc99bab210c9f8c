// Writes one question at random, with its choices built around a hidden list of answers.
import random { Rng }
import ./letters { Letter, letter_count }
import ./questions { Place, Question, Search, Sought, Span, tally }

// The kinds of question as a reader would tell them apart. A quiz has only a few of each.
pub type Style =
  | first_or_last_letter
  | nearest_letter
  | find_vowel
  | find_match
  | count_letter
  | count_in_part
  | count_vowels
  | count_matches
  | pick_letter
  | pick_match
  | answer_to
  | distance
  | frequency

// A count needs at least this many questions to have five possible results.
const min_span = letter_count - 1

// Returns a question for `place` whose only true choice is `answers[place]`. Returns none if the
// draw can't be given one true choice and four false ones.
pub fn draft(edit rng: Rng, style: Style, place: Place, answers: [Letter]) -> Question? {
  require answers.size > min_span and place < answers.size

  var drafter = Drafter { rng: random.new(rng.next()), place, answers }
  whole = Span { start: 0, end: answers.size }
  letter: Sought = :letter(one_of(edit rng, Letter.all))
  match style {
    :first_or_last_letter => drafter.locate(one_of(edit rng, [Search.first, :last]), letter)
    :nearest_letter => drafter.locate(one_of(edit rng, [Search.next, :previous]), letter)
    :find_vowel => drafter.locate(one_of(edit rng, Search.all), :vowel)
    :find_match => drafter.locate(one_of(edit rng, Search.all), :own_answer)
    :count_letter => drafter.count(whole, letter)
    :count_in_part => drafter.count(part_of(edit rng, answers.size), letter)
    :count_vowels =>
      drafter.count(if rng.chance(0.5) { whole } else { part_of(edit rng, answers.size) }, :vowel)
    :count_matches => drafter.count(whole, :own_answer)
    :pick_letter => drafter.pick(letter)
    :pick_match => drafter.pick(:own_answer)
    :answer_to => drafter.answer_to()
    :distance => drafter.distance()
    :frequency => drafter.frequency()
  }
}

pub fn one_of<T: Copy>(edit rng: Rng, items: [T]) -> T {
  require items.size > 0

  items[rng.below(items.size)]
}

// Returns a run of questions that's shorter than the quiz.
fn part_of(edit rng: Rng, quiz_size: Size) -> Span {
  size = rng.between(min_span, max(min_span, quiz_size / 2))
  start = rng.between(0, quiz_size - size)
  Span { start, end: start + size }
}

type Drafter { rng: Rng, place: Place, answers: [Letter] }

fn Drafter.own_answer(self) -> Letter { @answers[@place] }

fn Drafter.other_places(self) -> List<Place> {
  Span { start: 0, end: @answers.size }.places().filter(place => place != @place)
}

// Puts one of the true options at the hidden answer's letter, and false ones at the other four.
fn Drafter.arrange<T: Copy>(edit self, options: [T], is_true: fn(T) -> Bool) -> [T; letter_count]? {
  truth = try @rng.choice(options.filter(option => is_true(option)))
  var choices = @rng.sample(options.filter(option => not is_true(option)), letter_count - 1)
  if choices.size < letter_count - 1 { return none }
  @rng.shuffle(edit choices)
  choices.insert(Int(@own_answer()), truth)
  [choices[0], choices[1], choices[2], choices[3], choices[4]]
}

// Returns a few neighboring numbers in `span` that include `truth`. It's anywhere among them, so
// that a choice doesn't give itself away by being the middle one.
fn Drafter.numbers_around(edit self, truth: Size, span: Span, count: Size) -> List<Size> {
  size = min(count, span.size())
  start = @rng.between(max(span.start, truth - size + 1), min(truth, span.end - size))
  Span { start, end: start + size }.places()
}

fn Drafter.locate(edit self, search: Search, sought: Sought) -> Question? {
  span = search.span(@place, @answers.size)
  if span.size() < min_span { return none }

  truth = questions.locate(@answers, span, sought.letters(@own_answer()), search.runs_forward)
  near = truth else if search.runs_forward { span.start } else { Size(span.end - 1) }
  var options: List<Place?> = [none]
  for place in @numbers_around(near, span, 8) { options.push(place) }
  Question.locate(search, sought, try @arrange(options, option => option == truth))
}

fn Drafter.count(edit self, span: Span, sought: Sought) -> Question? {
  truth = tally(@answers, span, sought.letters(@own_answer()))

  // A question that counts itself can hardly offer 0.
  results = Span { start: if sought is :own_answer { 1 } else { 0 }, end: span.size() + 1 }
  options = @numbers_around(truth, results, letter_count)
  Question.count(span, sought, try @arrange(options, option => option == truth))
}

fn Drafter.pick(edit self, sought: Sought) -> Question? {
  letters = sought.letters(@own_answer())
  answers = @answers
  Question.pick(sought, try @arrange(@other_places(), other => letters.has(answers[other])))
}

fn Drafter.answer_to(edit self) -> Question? {
  other = one_of(edit @rng, @other_places())
  truth = @answers[other]
  Question.answer_to(other, try @arrange(Letter.all, letter => letter == truth))
}

fn Drafter.distance(edit self) -> Question? {
  other = one_of(edit @rng, @other_places())
  truth = @own_answer().distance(@answers[other])
  Question.distance(other, try @arrange([Size(0), 1, 2, 3, 4], gap => gap == truth))
}

fn Drafter.frequency(edit self) -> Question? {
  counts = Letter.all.map(letter => @answers.count(answer => answer == letter))
  times = one_of(edit @rng, counts)
  Question.frequency(times, try @arrange(Letter.all, letter => counts[Int(letter)] == times))
}
