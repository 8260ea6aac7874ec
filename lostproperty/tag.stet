// The numbers that staff write on labels and forms.

pub type Serial = Size where it >= 1

// Names an object. "12" is what was handed in as the twelfth find, and "12.3" is the third thing
// that was logged inside it, at any depth.
pub data Tag { find: Serial, position: Size = 0 }

pub Tag is Shown {
  fn text(self) -> Text {
    if @position == 0 { "{@find}" } else { "{@find}.{@position}" }
  }
}

pub Tag is FromText {
  misfit = "must be a tag, such as 12 or 12.3"

  fn read(text: Str) -> Tag? {
    (find, rest) = text.cut('.')
    position = rest else return Tag { find: try read_serial(find) }
    Tag { find: try read_serial(find), position: try read_serial(position) }
  }
}

// Names an owner's claim. "12-c2" is the second claim on any object of the twelfth find.
pub data ClaimId { find: Serial, number: Serial }

pub ClaimId is Shown {
  fn text(self) -> Text { "{@find}-c{@number}" }
}

pub ClaimId is FromText {
  misfit = "must be a claim's number, such as 12-c1"

  fn read(text: Str) -> ClaimId? {
    (find, number) = text.cut_text("-c")
    ClaimId { find: try read_serial(find), number: try read_serial(try number) }
  }
}

// Returns the tag of the object that was handed in as this claim's find.
pub fn ClaimId.find_tag(self) -> Tag { Tag { find: @find } }

// Names a passenger's report of a loss. "r3" is the register's third.
pub data ReportId { number: Serial }

pub ReportId is Shown {
  fn text(self) -> Text { "r{@number}" }
}

pub ReportId is FromText {
  misfit = "must be a report's number, such as r3"

  fn read(text: Str) -> ReportId? {
    ReportId { number: try read_serial(try text.strip_prefix("r")) }
  }
}

fn read_serial(digits: Str) -> Serial? { Serial.of(try digits.parse_digits(10)) }

test "a tag reads back as it's written" (tag: Tag) { expect Tag.read("{tag}") == tag }

test "a claim's number reads back as it's written" (id: ClaimId) {
  expect ClaimId.read("{id}") == id
}

test "a report's number reads back as it's written" (id: ReportId) {
  expect ReportId.read("{id}") == id
}

test "other text isn't a tag" {
  expect Tag.read(each("", "0", "1.", "1.0", "1.2.3", "-1", "99999999999999999999")) is none
}
