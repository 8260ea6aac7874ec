// Words what the register says, for staff to read.
import lostproperty { Find, Object, Place, Register, Tag }
import unicode

pub fn logged(object: Object) -> Text { lay_out([["Logged as {object.tag}."]]) }

// Lists all of a find's objects.
pub fn find(found: Find) -> Text { lay_out(found.objects.map(object => row(object))) }

// Lists what's held at one place, or everywhere.
pub fn inventory(register: Register, place: Place?) -> Text {
  if place is some(chosen) { register.check_place(chosen) }

  var rows = List<List<Text>>()
  for found in register.finds {
    for object in found.objects {
      if place is none or object.place() == place { rows.push(row(object)) }
    }
  }

  if rows.is_empty() { "Nothing is held.\n" } else { lay_out(rows) }
}

pub fn record(register: Register, tag: Tag) -> Text {
  found = register.find_of(tag)
  object = register.object(tag)
  var rows: List<List<Text>> = [
    ["tag", "{tag}"],
    ["category", object.label.category],
    ["description", object.label.description],
    ["finder", found.intake.finder else "none"],
  ]
  for arrival in object.trail { rows.push(["arrived", "{arrival.on} at {arrival.place}"]) }
  lay_out(rows)
}

fn row(object: Object) -> List<Text> {
  ["{object.tag}", object.label.category, object.label.description, "at {object.place()}"]
}

// Everything is printed through here, which also makes control characters harmless.
fn lay_out(rows: [List<Text>]) -> Text { unicode.format_table(rows, []) }
