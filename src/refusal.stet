// Why a request was turned down. A refused request changes nothing.

pub type Code =
  | bad_request
  | no_such_page
  | no_such_handle
  | no_such_call
  | no_such_version
  | no_selector
  | removed
  | bad_place
  | bad_selector
  | over_limit
  | full

// `code` is for programs, and `message` is for people. If a batch was refused, `change` is the
// index of the change that couldn't be made.
pub data Refusal { code: Code, message: Text, change: Int? = none }

pub fn Refusal.new(code: Code, take message: Text) -> Refusal { Refusal { code, message } }
