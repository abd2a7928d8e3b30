// Something that the form has found wrong, and the step where it's mended.
import ../steps { Step }

// A submission is ready when it has no problems. Advice is about things that can be deliberate,
// such as funders that were taken out of a manuscript for blind review.
pub type Weight = problem | advice

// `author` is the id of the author to open, if that's where it's mended.
pub data Finding { step: Step, weight: Weight, message: Text, author: Int? = none }

pub fn problem(step: Step, message: Str, author: Int? = none) -> Finding {
  Finding { step, weight: :problem, message, author }
}

pub fn advice(step: Step, message: Str, author: Int? = none) -> Finding {
  Finding { step, weight: :advice, message, author }
}

pub spec fn is_all_advice(findings: [Finding]) -> Bool {
  every found in findings { found.weight == :advice }
}

pub fn count_problems(findings: [Finding]) -> Int { findings.count(it => it.weight == :problem) }
