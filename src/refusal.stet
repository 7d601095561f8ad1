// The failure for input that's malformed, or that contradicts the saved book.
pub data Refusal { message: Text }
