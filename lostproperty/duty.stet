// What staff have to do on a given day.
import time { Date }
import ./find { Find }
import ./object { Object, Outcome, Place }
import ./promises { must_leave }
import ./rules { Name }
import ./tag { ReportId, Tag }

pub type Task =
  | forward(to: Place, due_on: Date)
  | dispose(route: Name)
  | unpack  // The bag is due for disposal, but something that's packed in it can't go with it.
  | check(ReportId)

// A task for the staff at `place`. Unless it's a check, it covers all that's packed in the object.
pub data Duty { tag: Tag, place: Place, task: Task }

// Returns what has to be done with one of a find's objects today, or should have been done before.
internal fn task_for(find: Find, object: Object, today: Date) -> Task? {
  proved require find.objects.has(object)

  claim if must_leave(find, object, today) { result is not none }
  claim if promises.is_left_on_shelf(find, object, today) { result is some(:dispose(_) | :unpack) }
  claim result == promises.task_of(find, object, today)

  // Staff are never told to dispose of something that's still someone's.
  claim if result is some(:dispose(route)) {
    promises.is_rightful(find, object, Outcome { ending: :disposed, to: route, on: today })
      and every lodged in find.claims { lodged.status is not :pending }
  }

  :loose(place) = object.location() else return none
  standing = find.standing(object, today)

  // The police look after what they hold, and what an owner is coming for waits where it is.
  if place is :police or standing is :owner_may_collect(_) { return none }

  if object.is_owed_to_police() and object.deadlines.police is some(due_on) and due_on <= today {
    return :forward(to: :police, due_on)
  }

  if standing is :disposable(route) {
    disposal = Outcome { ending: :disposed, to: route, on: today }
    return if find.obstacle(object.tag, disposal) is none { :dispose(route) } else { :unpack }
  }

  if place is :station(_) and object.deadlines.central is some(due_on) and due_on <= today {
    return :forward(to: :central, due_on)
  }

  none
}
