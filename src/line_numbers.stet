// The line that `--from` names. Any whole number from 1 up will do, so it's kept as its digits.
pub type LineNumber { digits: Text = "1" }

pub fn LineNumber.first() -> LineNumber { LineNumber {} }

pub LineNumber is Shown {
  fn text(self) -> Text { @digits }
}

pub LineNumber is FromText {
  misfit = "must be a whole number, from 1 up"

  fn read(text: Str) -> LineNumber? {
    digits = text.trim_prefix("+").trim_start_chars("0")
    if digits.is_empty() or not digits.bytes.all(c => c.is_digit()) { return none }
    LineNumber { digits }
  }
}

// A number that doesn't fit in an Int is past the end of any trace, and so is the largest that
// does.
pub fn LineNumber.position(self) -> Int { @digits.to_int() else Int.max_value() }
