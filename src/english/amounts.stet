// An amount is kept as its digits, so that no figure is too long for it.
import unicode

pub data Amount { whole: Text, decimals: Text = "" }

// A whole figure keeps the zeros in front of it, since it may be part of a telephone number.
pub fn of_figure(figure: Str) -> Amount {
  (whole, some(decimals)) = figure.cut('.') else return Amount { whole: figure }
  with_point(whole, decimals)
}

// Drops the zeros that make no difference, on both sides of the point.
pub fn with_point(whole: Str, decimals: Str) -> Amount {
  (_, kept) = unicode.split_prefix_where(whole, c => c == '0')
  Amount {
    whole: if kept.is_empty() { "0" } else { kept },
    decimals: unicode.split_suffix_where(decimals, c => c == '0').0,
  }
}

pub fn Amount.is_whole(self) -> Bool { @decimals.is_empty() }

// Moves the decimal point to the right.
pub fn Amount.shifted(self, places: Int) -> Amount {
  if @is_whole() and @whole != "0" { return Amount { whole: @whole + "0".repeat(places) } }
  padded = @decimals.pad_end(places, fill: '0')
  with_point(@whole + padded[..places], padded[places..])
}

pub fn Amount.text(take self) -> Text {
  if @is_whole() { @whole } else { "{@whole}.{@decimals}" }
}

expect ["007", "07.50", "2.0", ".5", "0.0"].map(it => of_figure(it).text())
  == ["007", "7.5", "2", "0.5", "0"]

expect ["05", "0", "0.05", "1.2345"].map(it => of_figure(it).shifted(3).text())
  == ["05000", "0", "50", "1234.5"]
