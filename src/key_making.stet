// How the solver's steps become the key's. key.stet then puts those into words.
import ./letters { Letter }
import ./merging { merge_rejections }
import ./ordering { look_aheads_last }
import ./puzzles { Puzzle, certify, recertify }
import ./questions { Quiz }
import ./restating {
  cut_short, has_current_candidates, looks_ahead_only_to_open_choices, narrow_candidates,
}
import ./stages { keeps_stages }
import ./steps { Step, has_no_look_ahead }

// `found` has to solve the quiz. Anything else is a bug in the solver, and stops the program.
pub fn puzzle_with_key(quiz: Quiz, answers: [Letter], found: [Step]) -> Puzzle {
  claim result.quiz == quiz and result.answers == answers
  claim has_current_candidates(result.steps)
  claim looks_ahead_only_to_open_choices(result.steps)
  claim if has_no_look_ahead(found) { has_no_look_ahead(result.steps) }

  // 1. Merge the steps that share a paragraph. This goes by which steps the solver found together,
  // so it comes before any is moved. A look-ahead that's cut short later keeps its own paragraph.
  merged = merge_rejections(quiz, found)

  // 2. Check the solver's work, since ordering counts on each step to use only what earlier ones
  // establish. This also sets the stages, while each still ends at the step that gives its answer.
  solved = certify(quiz, answers, merged) catch flaw {
    panic("the solver's work has a flaw: {flaw}")
  }

  // 3. Put each stage's look-aheads last, and cut short those that aren't needed.
  ordered = order_and_cut_short(solved)

  // 4. Leave out of each "could be" the questions that no longer could. A shorter list rests on
  // more of the steps before it, so it would have held its step back if this came any earlier.
  narrowed = narrow_candidates(quiz.size(), ordered)

  // 5. Check again, since steps have been moved and rewritten. This is the check that a reader
  // relies on, so nothing may change after it.
  recertify(solved, narrowed) catch flaw { panic("the key's order has a flaw: {flaw}") }
}

// A step that's cut short is plain, so it moves ahead. It may then cross out what a look-ahead that
// it passed supposes, so this repeats. Each round but the last leaves fewer look-aheads.
fn order_and_cut_short(solved: Puzzle) -> List<Step> {
  claim keeps_stages(result, solved.steps, solved.stages)
  claim looks_ahead_only_to_open_choices(result)
  claim if has_no_look_ahead(solved.steps) { has_no_look_ahead(result) }

  size = solved.quiz.size()
  var steps = copy solved.steps
  loop {
    invariant keeps_stages(steps, solved.steps, solved.stages)

    ordered = look_aheads_last(size, steps, solved.stages)
    steps = cut_short(size, ordered)
    if steps == ordered { return steps }
  }
}
