// Why a request was refused. A refused request changes nothing, unless the answer is `unsure`.

pub type Refusal =
  | unknown_command
  | bad_request(advice: Text)
  | login_first
  | bad_token
  | too_many_connections
  | forbidden
  | label_reused
  | no_such_pallet
  | no_window
  | recalled
  | expired
  | shelf_life(left: Duration, window: Duration)
  | shelf_life_to_extend(from_grant: Duration, trip: Duration)
  | not_enough(available: Int)
  | not_enough_to_write_off(uncollected: Int)
  | key_reused
  | write_off_key_reused
  | quota
  | no_such_claim
  | collected
  | released
  | lapsed
  | cancelled
  | no_such_notice
  | superseded
  | try_later
  | unsure

// Returns a code for programs, and then the reason for people.
pub fn Refusal.explanation(self) -> Text {
  match self {
    :unknown_command => "unknown_command there's no such command"
    :bad_request(advice) => "bad_request {advice}"
    :login_first => "login_first begin with LOGIN token"
    :bad_token => "bad_token that token isn't known"
    :too_many_connections => "too_many_connections close one of your other connections first"
    :forbidden => "forbidden that command isn't for this kind of client"
    :label_reused => "label_reused a different pallet already has that label"
    :no_such_pallet => "no_such_pallet no pallet has that label"
    :no_window => "no_window declare your travel window first, with WINDOW minutes"
    :recalled => "recalled the food has been recalled"
    :expired => "expired the food has expired"
    :shelf_life(left, window) =>
      "shelf_life the food expires in {in_minutes(left)}, and your trip takes {in_minutes(window)}"
    :shelf_life_to_extend(from_grant, trip) => {
      expiry = "{in_minutes(from_grant)} after the claim was granted"
      "shelf_life the food expires {expiry}, and your trip takes {in_minutes(trip)}"
    }
    :not_enough(available) =>
      "not_enough the pallet has {available.with_noun("case", "cases")} available"
    :not_enough_to_write_off(uncollected) =>
      "not_enough the pallet has {uncollected.with_noun("case", "cases")} available or held"
    :key_reused => "key_reused you've already used that key for a different claim"
    :write_off_key_reused => "key_reused you've already used that key for a different write-off"
    :quota => "quota you've made too many claims today"
    :no_such_claim => "no_such_claim the pantry has no claim with that key"
    :collected => "collected that claim has already been picked up"
    :released => "released that claim has been released"
    :lapsed => "lapsed that claim wasn't picked up in time"
    :cancelled => "cancelled the food bank has cancelled that claim"
    :no_such_notice => "no_such_notice you have no notice about that pallet"
    :superseded => "superseded that reason has been replaced by a later one"
    :try_later => "try_later the server can't do that now, and nothing was changed"
    :unsure => "unsure that may or may not have been saved, so send it again"
  }
}

// This rounds down, so a shelf life that's too short never looks long enough.
fn in_minutes(time: Duration) -> Text { "{time / 1m}m{(time / 1s % 60).zero_pad(2)}s" }
