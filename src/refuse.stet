// The errors that several routes share.
import error

// A 400 about one field of the request.
pub fn field(name: Str, take reason: error.Sentence) -> error.Error {
  error.with_field(error.bad_request(reason), name)
}
