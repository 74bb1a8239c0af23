// Takes a draft from its text through each stage of checking.
import ./draft { Problem }
import ./parse
import ./validate

// The problems are in the order of their places in the draft.
pub data Unsound { problems: List<Problem> }

pub fn check(text: Str) {
  draft = parse.read_draft(text) catch e {
    fail Unsound { problems: [Problem { offset: e.offset, message: e.message }] }
  }

  // Each stage relies on the ones before it.
  reject_if_any(validate.name_problems(draft))
  reject_if_any(validate.union_problems(draft))
}

fn reject_if_any(problems: [Problem]) {
  if not problems.is_empty() {
    fail Unsound { problems: problems.sorted_by(problem => problem.offset) }
  }
}
