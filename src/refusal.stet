// The one kind of failure that's shown to the user.

// Why something can't be done, such as an edit, opening a table or saving a file. It's worded for
// the screen or for standard error.
pub data Refusal { message: Text }
