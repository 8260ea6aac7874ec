// Turns what the register says into the text that the command prints.
import lostproperty {
  ClaimId, Duty, Find, Loss, LossReport, Match, Object, OwnerClaim, Place, Register, ReportId,
  Reporter, Tag,
}
import time { Date }
import unicode

pub fn logged(register: Register, tag: Tag) -> Text {
  object = register.object(tag)
  advice = if object.found_in.is_empty() {
    ""
  } else if object.packed_in() is none {
    " Take it out: its rules differ, so it's tracked separately."
  } else {
    " Leave it packed."
  }

  "Logged as {tag}.{advice}\n" + matching_reports(register.find_of(tag), tag)
}

pub fn corrected(found: Find, tag: Tag, taken_out: [Tag], today: Date) -> Text {
  advice = taken_out.map(content => "Take out {content}.\n").join("")
  find(found, today) + advice + matching_reports(found, tag)
}

fn matching_reports(found: Find, tag: Tag) -> Text {
  open = found.matches.filter(pair => pair.tag == tag and pair.status is :open)
  open.map(pair => "It matches report {pair.report}.\n").join("")
}

pub fn logged_claim(id: ClaimId) -> Text { "Logged as claim {id}.\n" }

pub fn logged_report(register: Register, id: ReportId, today: Date) -> Text {
  tags = register.open_matches().filter(pair => pair.report == id).map(pair => pair.tag)
  "Logged as report {id}.\n" + candidates(register, tags, today)
}

pub fn open_reports(register: Register) -> Text {
  var matched = Map<ReportId, List<Text>>()
  for pair in register.open_matches() { matched.get_or_insert(pair.report, []).push("{pair.tag}") }

  var rows = List<List<Text>>()
  for report in register.reports {
    if report.closed_on is not none { continue }
    loss = report.loss
    rows.push([
      "{report.id}",
      "{report.on} by {name_and_contact(report.reporter)}",
      loss.category,
      "lost {loss.on}" + (loss.station.map(station => " at {station}") else ""),
      loss.words,
      matched.get(report.id).map(tags => "matches {tags.join(", ")}") else "no matches",
    ])
  }

  if rows.is_empty() { "No report is open.\n" } else { lay_out(rows) }
}

// Lists all of a find's objects.
pub fn find(found: Find, today: Date) -> Text {
  lay_out(found.objects.map(object => row(found, object, today)))
}

// Lists what's held at one place, or everywhere.
pub fn inventory(register: Register, place: Place?, today: Date) -> Text {
  if place is some(chosen) { register.check_place(chosen) }

  var rows = List<List<Text>>()
  for found in register.finds {
    for object in found.objects {
      if object.outcome is none and (place is none or object.place() == place) {
        rows.push(row(found, object, today))
      }
    }
  }

  if rows.is_empty() { "Nothing is held.\n" } else { lay_out(rows) }
}

pub fn search(register: Register, loss: Loss, today: Date) -> Text {
  candidates(register, register.search(loss, today), today)
}

// Lists objects that could be a passenger's, with when and where each was found.
fn candidates(register: Register, tags: [Tag], today: Date) -> Text {
  var rows = List<List<Text>>()
  for tag in tags {
    found = register.find_of(tag)
    var cells = row(found, register.object(tag), today)
    cells.insert(3, "found {found.intake.on} at {found.intake.station}")
    rows.push(cells)
  }

  if rows.is_empty() { "Nothing matches.\n" } else { lay_out(rows) }
}

// Lists the day's work at one place, or everywhere.
pub fn duties(register: Register, place: Place?, today: Date) -> Text {
  if place is some(chosen) { register.check_place(chosen) }

  var rows = List<List<Text>>()
  for duty in duties_at(register, place, today) {
    label = register.object(duty.tag).label
    task = match duty.task {
      :forward(to, due_on) if due_on < today => "forward to {to} (was due on {due_on})"
      :forward(to, _) => "forward to {to}"
      :dispose(route) => "dispose ({route})"
      :unpack => "unpack before disposal"
      :check(id) => "check against report {id}"
    }

    rows.push(["{duty.tag}", label.category, label.description, "at {duty.place}", task])
  }

  if rows.is_empty() { "Nothing is due.\n" } else { lay_out(rows) }
}

fn duties_at(register: Register, place: Place?, today: Date) -> List<Duty> {
  spec all = register.duties(today)

  // Each place sees all of its own work, and nobody else's.
  claim every duty in all {
    if place is none or duty.place == place { result.has(duty) }
  }

  claim every duty in result { all.has(duty) and (place is none or duty.place == place) }

  var listed = register.duties(today)
  if place is some(chosen) { listed.retain(duty => duty.place == chosen) }
  listed
}

pub fn record(register: Register, tag: Tag, today: Date) -> Text {
  found = register.find_of(tag)
  object = register.object(tag)
  var rows: List<List<Text>> = [
    ["tag", "{tag}"],
    ["category", object.label.category],
    ["description", object.label.description],
    ["location", whereabouts(object)],
    ["standing", "{found.standing(object, today)}"],
    ["finder", found.intake.finder else "none"],
  ]
  if object.outcome is none {
    rows.push(["owner's right", owner_right(found, object)])
    rows.push(["finder's right", finder_right(found, object)])
  }

  for report in reports_to_ring(register, found) {
    rows.push(["reporter {report.id}", name_and_contact(report.reporter)])
  }

  if object.found_in.last() is some(position) {
    rows.push(["found in", "{Tag { ..tag, position }}"])
  }

  for arrival in object.trail { rows.push(["arrived", "{arrival.on} at {arrival.place}"]) }
  for correction in object.corrections {
    rows.push(["corrected", "{correction.on} from {correction.earlier_category}"])
  }

  for pair in found.matches {
    if pair.tag == tag { rows.push(["report {pair.report}", describe_match(pair)]) }
  }

  for lodged in found.claims { rows.push(["claim {lodged.id}", describe(lodged)]) }
  lay_out(rows)
}

// Lists the reports that were confirmed in a find, open or closed, until all of it has gone.
fn reports_to_ring(register: Register, found: Find) -> List<LossReport> {
  if found.objects.all(object => object.outcome is not none) { return [] }

  confirmed = found.matches.filter(pair => pair.status is :confirmed(_))
  register.reports.filter(report => confirmed.any(pair => pair.report == report.id))
}

fn name_and_contact(reporter: Reporter) -> Text { "{reporter.name} ({reporter.contact})" }

fn owner_right(found: Find, object: Object) -> Text {
  period = "from {found.intake.on}" + match object.last_day_to_claim() {
    some(last_day) => " until {last_day}"
    none => ", open until the handover to the police, and at least until {object.deadlines.owner}"
  }

  if found.is_claimed(object) { "{period}, and for as long as their claim stands" } else { period }
}

fn finder_right(found: Find, object: Object) -> Text {
  right = found.finder_right(object) else return "none"
  match right {
    :runs(_, after, until) => "after {after} until {until}"
    :held_by_claim => "none while a claim stands"
    :held_by_report => "none while a report is checked"
    :awaiting_police(after) => "after {after}, once it has been to the police"
  }
}

fn describe(lodged: OwnerClaim) -> Text {
  status = match lodged.status {
    :pending => "pending"
    :upheld(on) => "upheld on {on}"
    :dismissed(on) => "dismissed on {on}"
  }

  earlier = lodged.was_upheld_on.map(on => "upheld on {on}, ") else ""
  "{lodged.lodged_on} by {lodged.claimant} for {lodged.tag}, {earlier}{status}"
}

fn describe_match(pair: Match) -> Text {
  match pair.status {
    :open => "matches, and has yet to be checked"
    :confirmed(on) => "confirmed on {on}"
    :ruled_out(on) => "ruled out on {on}"
    :lapsed(on) => "lapsed unchecked on {on}"
  }
}

fn row(found: Find, object: Object, today: Date) -> List<Text> {
  standing = found.standing(object, today)
  [
    "{object.tag}",
    object.label.category,
    object.label.description,
    whereabouts(object),
    "{standing}",
  ]
}

fn whereabouts(object: Object) -> Text {
  match object.location() {
    :loose(place) => "at {place}"
    :packed(place, bag) => "at {place}, in {bag}"
    :gone(_) => "gone"
  }
}

// What staff typed is printed through here, which makes control characters harmless.
fn lay_out(rows: [List<Text>]) -> Text { unicode.format_table(rows, []) }
