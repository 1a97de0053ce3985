// What's wrong with a line of an input file.
pub data Mistake { line: Int, message: Text }

// The message for a word that isn't one of those allowed.
pub fn expected_one_of(choices: [Str], found: Str) -> Text {
  "found \"{found}\", but expected one of: {choices.join(", ")}"
}
