// Why a request was refused. A refused request changes nothing, unless the answer is `unsure`.

pub type Refusal =
  | unknown_command
  | bad_request(advice: Text)
  | login_first
  | bad_token
  | forbidden
  | label_reused
  | expired
  | try_later
  | unsure

// Returns a code for programs, and then the reason for people.
pub fn Refusal.explanation(self) -> Text {
  match self {
    :unknown_command => "unknown_command there's no such command"
    :bad_request(advice) => "bad_request {advice}"
    :login_first => "login_first begin with LOGIN token"
    :bad_token => "bad_token that token isn't known"
    :forbidden => "forbidden that command isn't for this kind of client"
    :label_reused => "label_reused a different pallet already has that label"
    :expired => "expired the food has expired"
    :try_later => "try_later the server can't do that now, and nothing was changed"
    :unsure => "unsure that may or may not have been saved, so send it again"
  }
}
