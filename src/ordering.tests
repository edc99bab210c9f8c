import ./board { Fact }
import ./maker { make }
import ./merging { merge_rejections }
import ./puzzles { certify }
import ./samples { choice, fact, look_ahead, rejection }
import ./solver { solve }

// These both cross out A for the question at `place`. Only what they cite and find matters here.
fn plain(place: Size, cited: [Fact] = []) -> Step { rejection(fact(place, "A"), :listed(cited)) }

fn looking_ahead(place: Size) -> Step { look_ahead(choice(place, :a), choice(9, :a), :listed([])) }

fn not_a(place: Size) -> Fact { fact(place, "BCDE") }

fn order_of(steps: [Step], known: [Fact] = []) -> List<Size> {
  plain_first(steps, Board.knowing(10, known)).map(step => step.first_place())
}

test "plain steps go first, and each kind keeps its order" {
  expect order_of([looking_ahead(0), plain(1), looking_ahead(2), plain(3, [not_a(1)])])
    == [1, 3, 0, 2]
}

test "steps that are all of one kind, or have their look-aheads last, stay as they are" {
  expect order_of([]) == []
  expect order_of([plain(1), plain(0)]) == [1, 0]
  expect order_of([looking_ahead(1), looking_ahead(0)]) == [1, 0]
  expect order_of([plain(1), looking_ahead(0)]) == [1, 0]
}

test "a look-ahead stays just ahead of the first plain step that needs it, and the rest go last" {
  expect order_of([looking_ahead(0), looking_ahead(1), plain(2), plain(3, [not_a(0)]), plain(4)])
    == [2, 0, 3, 4, 1]
}

test "a look-ahead that's needed keeps the earlier ones ahead of it" {
  expect order_of([looking_ahead(0), looking_ahead(1), plain(2, [not_a(1)])]) == [0, 1, 2]
}

test "what an earlier section established holds no look-ahead back" {
  expect order_of([looking_ahead(0), plain(1, [not_a(2)])], [not_a(2)]) == [1, 0]
}

// The sheet's hint names the question that the key starts from, and a sheet mustn't change.
test "cutting look-aheads short doesn't change the key's opening" (seed: u64) {
  set_time_limit(120s)
  made = make(6, seed)
  solved = certify(made.quiz, made.answers, merge_rejections(made.quiz, solve(made.quiz).steps))
  expect made.steps[0].first_place()
    == look_aheads_last(6, solved.steps, solved.stages)[0].first_place()
}
