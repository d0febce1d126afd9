fn texts(text: Str) -> List<Text> { split(text).map(token => token.text) }

expect texts("The herder’s 30-day wait can't end.")
  == ["the", "herder", "30", "day", "wait", "can't", "end", "."]

expect texts("KSh5,000.50, or 1,2") == ["ksh", "5000.50", ",", "or", "1", ",", "2"]
expect texts("Ksh.500 or .5") == ["ksh", ".", "500", "or", ".5"]
expect texts("'٣٠ days'") == ["'", "30", "days", "'"]

test "each token says what it is" {
  text = "Pay 2.5/- by 15/10/2027 to 0722 000 123"
  expect split_for_numbers(text).map(token => token.kind)
    == [:word, :figure, :sign, :word, :date, :word, :telephone]
  expect texts(text)[2..] == ["/", "by", "15", "/", "10", "/", "2027", "to", "0722", "000", "123"]
  expect split("0,722,000,123 0722000.123").map(token => token.kind) == [:telephone, :figure]
}

test "tokens come in order, and leave out nothing but separators" (text: Text) {
  var position = 0
  for token in if each(false, true) { split_for_numbers(text) } else { split(text) } {
    expect position <= token.start < token.end
    expect unicode.trim_where(text[position..token.start], is_separator).is_empty()
    position = token.end
  }

  expect unicode.trim_where(text[position..], is_separator).is_empty()
}
