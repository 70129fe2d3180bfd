// Why a request was turned down. A refused request changes nothing.

pub type Code = bad_request | no_such_page | over_limit

// `code` is for programs, and `message` is for people.
pub data Refusal { code: Code, message: Text }

pub fn Refusal.new(code: Code, take message: Text) -> Refusal { Refusal { code, message } }
