// The numbers that staff write on labels and forms.

pub type Serial = Size where it >= 1

// Names an object. "12" is what was handed in as the twelfth find, and "12.3" is the third thing
// that was logged inside it, at any depth.
pub data Tag { find: Serial, position: Size = 0 }

pub Tag is Shown {
  fn text(self) -> Text {
    if @position == 0 { "{@find}" } else { "{@find}.{@position}" }
  }
}

pub Tag is FromText {
  misfit = "must be a tag, such as 12 or 12.3"

  fn read(text: Str) -> Tag? {
    (find, rest) = text.cut('.')
    position = rest else return Tag { find: try read_serial(find) }
    Tag { find: try read_serial(find), position: try read_serial(position) }
  }
}

fn read_serial(digits: Str) -> Serial? { Serial.of(try digits.parse_digits(10)) }

test "a tag reads back as it's written" (tag: Tag) { expect Tag.read("{tag}") == tag }

test "other text isn't a tag" {
  expect Tag.read(each("", "0", "1.", "1.0", "1.2.3", "-1", "99999999999999999999")) is none
}
