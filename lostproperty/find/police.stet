// When an object counts as reaching the police, and the time that this gives its owner and finder.
part of find

type PoliceVisit = not_needed | owed | made

fn police_visit(object: Object) -> PoliceVisit {
  if object.deadlines.police is none { return :not_needed }
  if object.is_owed_to_police() { :owed } else { :made }
}

// Whether an entry that makes this change counts as the object's reaching the police that day.
table counts_as_reaching_police(was: PoliceVisit, now: PoliceVisit) -> Bool {
  :owed       | :made       => true  // It's handed over.
  :owed       | :not_needed => true  // It's corrected to a rule that doesn't send it there.
  :not_needed | :made       => true  // They hold it as it's logged, or corrected to a rule that does.
  _           | _           => false
}

// Its owner has at least that day, and its finder has a whole period after the owner's last.
fn after_reaching_police(object: Object, on: Date) -> Object {
  var reached = with_full_finder_period(object, on)
  reached.deadlines.owner = max(object.deadlines.owner, on)
  reached
}
