// Writes the words as someone might retype them. Each word's drawn choice picks its capitals, and
// which of the `joints` follows it.
pub fn retyped(words: [Str], choices: [u8], joints: [Str]) -> Text {
  var text = ""
  for index, word in words {
    choice = choices[index]
    text.add(if choice < 128 { Text(word) } else { word.upper_ascii().replace("’", "'") })
    text.add(joints[choice % joints.size])
  }

  text
}
