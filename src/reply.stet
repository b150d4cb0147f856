// Writes replies. Each is one datagram of text.
import ./refusal { Refusal }

// This is shorter than any request that gets it, so forging a sender can't amplify a flood.
pub const bad_token = "error bad_token\n"

pub fn refused(refusal: Refusal) -> Text { "error {refusal.name} {refusal.explanation}\n" }

pub fn now(minute: Int) -> Text { "ok now {minute}\n" }
