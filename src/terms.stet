// The values that requests are made of. Each one's limits are part of its type, so they're checked
// once, where it's read from a client or from the disk.

pub const max_name_size = 64
pub const max_contents_size = 500
pub const max_cases = 1_000_000
pub const max_window_minutes = 7 * 24 * 60

pub type Name = Text where is_name(it)         // A pantry's name.
pub type Label = Text where is_name(it)        // The food bank's own name for a pallet.
pub type ClaimKey = Text where is_name(it)     // A pantry's own name for one of its claims.
pub type WriteOffKey = Text where is_name(it)  // The food bank's own name for a write-off.

pub type Contents = Text where is_contents(it)
pub type Reason = Contents  // Why a pallet was recalled.
pub type Cases = Int where 1 <= it <= max_cases
pub type CaseCount = Int where 0 <= it <= max_cases

// The time that a pantry usually needs to collect food and bring it back.
pub type Window = Duration where 1m <= it <= max_window_minutes * 1m

// The time that one claim's trip will take in all, once it's extended. It has a window's limits.
pub type Trip = Window

fn is_name(text: Str) -> Bool {
  1 <= text.size <= max_name_size
    and text.bytes.all(c => c is 'a'..='z' | 'A'..='Z' | '0'..='9' | '-' | '_' | '.')
}

// Every client is sent this text, so it mustn't be able to start a line of its own.
fn is_contents(text: Str) -> Bool {
  1 <= text.size <= max_contents_size and text.chars.all(c => not c.is_unsafe_to_print())
}
