// Words what the register says, for staff to read.
import lostproperty { Find, Object, Place, Register, Tag }
import unicode

pub fn logged(object: Object) -> Text {
  advice = if object.found_in.is_empty() {
    ""
  } else if object.packed_in() is none {
    " Take it out: its rules differ, so it's tracked separately."
  } else {
    " Leave it packed."
  }

  "Logged as {object.tag}.{advice}\n"
}

// Lists all of a find's objects.
pub fn find(found: Find) -> Text { lay_out(found.objects.map(object => row(object))) }

// Lists what's held at one place, or everywhere.
pub fn inventory(register: Register, place: Place?) -> Text {
  if place is some(chosen) { register.check_place(chosen) }

  var rows = List<List<Text>>()
  for found in register.finds {
    for object in found.objects {
      if place is none or object.place() == place { rows.push(row(object)) }
    }
  }

  if rows.is_empty() { "Nothing is held.\n" } else { lay_out(rows) }
}

pub fn record(register: Register, tag: Tag) -> Text {
  found = register.find_of(tag)
  object = register.object(tag)
  var rows: List<List<Text>> = [
    ["tag", "{tag}"],
    ["category", object.label.category],
    ["description", object.label.description],
    ["finder", found.intake.finder else "none"],
  ]
  if object.found_in.last() is some(position) {
    rows.push(["found in", "{Tag { ..tag, position }}"])
  }

  for arrival in object.trail { rows.push(["arrived", "{arrival.on} at {arrival.place}"]) }
  lay_out(rows)
}

fn row(object: Object) -> List<Text> {
  ["{object.tag}", object.label.category, object.label.description, whereabouts(object)]
}

fn whereabouts(object: Object) -> Text {
  bag = object.packed_in() else return "at {object.place()}"
  "at {object.place()}, in {bag}"
}

// What staff typed is printed through here, which makes control characters harmless.
fn lay_out(rows: [List<Text>]) -> Text { unicode.format_table(rows, []) }
