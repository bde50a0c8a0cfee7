// How the server refuses a town or a course that's well formed, but breaks a rule of the game.
import error { Sentence }

// The reply is a 422 whose message is the field and then the reason.
pub fn of_field(field: Str, code: Sentence, reason: Sentence) -> error.Error {
  error.with_field(error.new(422, reason, code: code), field)
}
