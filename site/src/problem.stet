// Every form refuses in the same way, by failing with a Problem.

// Why a form can't be saved, in words for the person.
pub data Problem { message: Text }

pub fn Problem.new(message: Str) -> Problem { Problem { message } }

// Returns what the attempt failed with, or none if it went through.
pub fn problem_with(attempt: fn() fails Problem) -> Problem? {
  attempt() catch problem { return problem }
  none
}
