// The one way in which reading the layout, the tickets or the works can fail.

// It lists every mistake that was found in a file, so that the office can mend them all at once.
pub data Refusal { messages: List<Text> }

pub fn Refusal.new(message: Str) -> Refusal { Refusal { messages: [message] } }
