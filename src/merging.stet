// Merges steps that read better as one paragraph.
import ./board { Fact }
import ./conditions { conditions_of }
import ./questions { Quiz, Span }
import ./steps { Evidence, Step, has_no_look_ahead }

// Choices of one question that fail for a like reason.
type Rejection { choices: Fact, evidence: Evidence, is_about_named: Bool }

pub fn merge_rejections(quiz: Quiz, steps: [Step]) -> List<Step> {
  claim if has_no_look_ahead(steps) { has_no_look_ahead(result) }

  var merged = List<Step>()

  // No step of a run cites another, since none cites its own question. So they can be regrouped.
  for run in steps.chunks_by(step => (step.witness(), step.argument is :rejection(_, _))) {
    var rejections = List<Rejection>()
    for step in run {
      if step.argument is :rejection(choices, evidence) {
        add_rejection(edit rejections, quiz, choices, evidence)
      } else {
        merged.push(step)
      }
    }

    for rejection in rejections {
      merged.push(Step {
        argument: :rejection(rejection.choices, rejection.evidence),
        findings: [rejection.choices.negation()],
      })
    }
  }

  merged
}

fn add_rejection(edit rejections: List<Rejection>, quiz: Quiz, choices: Fact, evidence: Evidence) {
  is_about_named = contradicts_named_answer(quiz, choices, evidence)
  for edit earlier in rejections {
    if evidence != earlier.evidence {
      if not is_about_named or not earlier.is_about_named { continue }
      earlier.evidence = :listed(earlier.evidence.facts() + evidence.facts())
    }

    earlier.choices.letters = earlier.choices.letters.union(choices.letters)
    return
  }

  rejections.push(Rejection { choices, evidence, is_about_named })
}

// Reports whether the choices name another question's answer, and it's known to be something else.
fn contradicts_named_answer(quiz: Quiz, choices: Fact, evidence: Evidence) -> Bool {
  :listed([fact]) = evidence else return false
  conditions = choices.letters.list().flat_map(letter => conditions_of(quiz, choices.place, letter))
  fact.place != choices.place
    and conditions.any(
      condition => condition.span == Span.only(fact.place)
        and not condition.letters.overlaps(fact.letters)
    )
}
