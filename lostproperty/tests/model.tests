// Compares the register with a plain model of one find, which is written from NOTES.md and
// README.md and uses none of the library's logic. It counts days as numbers, and keeps what's
// packed as a tree.
import json
import random
import ../helpers { as_version_2, day, empty_register, label, rule_of, suzuki }
import ../lostproperty {
  Arrival, ClaimId, Duty, Ending, Intake, Loss, Outcome, Place, Register, ReportId, Standing, Tag,
  Task,
}

// The sample rules again. Categories with the same periods have the same `group`.
table Category | group: Int | central: Int? | police: Int? | owner: Int | has_finder_period: Bool
    | is_personal: Bool | route: Str {
  bag    | 1 | 2    | none | 10 | true  | false | "sale"
  book   | 1 | 2    | none | 10 | true  | false | "sale"
  wallet | 2 | 2    | 4    | 10 | true  | false | "sale"
  diary  | 1 | 2    | none | 10 | true  | true  | "shredding"
  food   | 3 | none | none | 1  | false | false | "waste"
}

data Treatment { is_personal: Bool, route: Text }

fn first_treatment(category: Category) -> Treatment {
  Treatment { is_personal: category.is_personal, route: category.route }
}

const finder_days = 5
const routes: List<Text> = ["sale", "shredding", "incineration"]
const places: List<Place> = [:station("Shibuya"), :station("Meguro"), :central, :police]

type Step =
  | put_in(item: Size, category: Category)
  | unpack(item: Size)
  | correct(item: Size, category: Category)
  | transfer(item: Size, to: Place)
  | waive(item: Size)
  | end(item: Size, ending: Ending)
  | lodge(item: Size)
  | uphold(request: Size)
  | dismiss(request: Size)
  | revise(category: Category, treatment: Treatment, owner_days: Size)
  | report(Call)
  | confirm(call: Size, item: Size)
  | rule_out(call: Size, item: Size)
  | close(call: Size)

data Item {
  category: Category,
  logged_as: Category,
  treatment: Treatment,
  place: Place,
  trail: List<Arrival>,
  owner_until: Int,
  finder_until: Int,
  has_finder_period: Bool,
  found_in: Size? = none,
  packed_in: Size? = none,
  has_seen_police: Bool = false,
  is_waived: Bool = false,
  outcome: Outcome? = none,
}

fn Item.is_owed(self) -> Bool { @category.police is not none and not @has_seen_police }
fn Item.may_be_claimed(self, on: Int) -> Bool { on <= @owner_until or @is_owed() }

fn Item.has_rule(self, category: Category, treatment: Treatment) -> Bool {
  @category.group == category.group
    and @has_finder_period == category.has_finder_period
    and @treatment == treatment
}

type Verdict = open | upheld | dismissed
data Request { item: Size, made_on: Int, verdict: Verdict = :open, is_reported: Bool = false }

// A passenger's report. Every description is "a" and then the category that was first logged.
data Call {
  category: Category,
  lost_on: Int,
  station: Text?,
  word: Category?,
  made_on: Int,
  checked: List<Size> = [],
  is_closed: Bool = false,
}

fn Call.claim_day(self) -> Int { max(@made_on, 0) }

data Model {
  has_finder: Bool,
  has_namesakes: Bool,
  items: List<Item>,
  requests: List<Request> = [],
  calls: List<Call> = [],
  ended_claim_days: List<Int> = [],
  today: Int = 0,
  last_decision: Int = 0,
  last_entry: Int = 0,
  revisions: Map<Category, Treatment> = Map(),
}

// Lists an item, what it was found in, what that was found in, and so on.
fn Model.origins(self, item: Size) -> List<Size> {
  outer = @items[item].found_in else return [item]
  [item] + @origins(outer)
}

fn Model.outermost(self, item: Size) -> Size { @outermost(@items[item].packed_in else return item) }

// The find is logged under the sample rules, so a revision only matters if it's personal.
fn Model.new_treatment(self, category: Category) -> Treatment {
  if @revisions.get(category) is some(revised) and revised.is_personal { return revised }
  first_treatment(category)
}

fn Model.is_for(self, request: Request, item: Size) -> Bool {
  @origins(item).has(request.item) and @items[item].may_be_claimed(request.made_on)
}

fn Model.claimant(self, request: Size) -> Text {
  is_reported = @requests.get(request)?.is_reported else false
  if @has_namesakes or is_reported { "Suzuki" } else { "owner {request}" }
}

// Returns the innermost request that was upheld for an item.
fn Model.winning_request(self, item: Size) -> Size? {
  for origin in @origins(item) {
    for at, request in @requests {
      if request.verdict is :upheld and request.item == origin and @is_for(request, item) {
        return at
      }
    }
  }

  none
}

// Unlike the register, this works out each match afresh whenever it's asked.
fn Model.is_match(self, at: Size, item: Size) -> Bool {
  call = @calls.get(at) else return false
  not call.is_closed
    and @is_held(item)
    and @items[item].category == call.category
    and call.lost_on <= 0 <= call.lost_on + 14
    and (call.station else "Shibuya") == "Shibuya"
    and (call.word is none or call.word == @items[item].logged_as)
    and @items[item].may_be_claimed(call.claim_day())
    and not call.checked.has(item)
}

// Lists each matching call and item, by item and then by call.
fn Model.matches(self) -> List<(Size, Size)> {
  var pairs = List<(Size, Size)>()
  for item in 0..@items.size {
    for call in 0..@calls.size {
      if @is_match(call, item) { pairs.push((call, item)) }
    }
  }

  pairs
}

fn Model.standing(self, index: Size) -> Standing {
  item = @items[index]
  if item.outcome is some(outcome) { return :ended(outcome) }
  for at, request in @requests {
    if request.verdict is :open { return :claim_pending(ClaimId { find: 1, number: at + 1 }) }
  }

  if @winning_request(index) is some(at) { return :owner_may_collect(@claimant(at)) }
  if @matches().map(pair => pair.0).min() is some(call) { return :match_pending(report_id(call)) }
  if @today <= item.owner_until { return :awaiting_owner(day(item.owner_until)) }
  if item.is_owed() { return :awaiting_police }
  has_right =
    @has_finder and item.has_finder_period and not item.treatment.is_personal and not item.is_waived
  if has_right and @today <= item.finder_until {
    return :finder_may_collect("Sato", day(item.finder_until))
  }

  :disposable(item.treatment.route)
}

// Whether all that's packed in an item stands as the item does, under the same claim.
fn Model.is_uniform(self, item: Size) -> Bool {
  every other in 0..@items.size {
    @outermost(other) != item
      or (@standing(other) == @standing(item) and @winning_request(other) == @winning_request(item))
  }
}

fn Model.task(self, index: Size) -> Task? {
  item = @items[index]
  standing = @standing(index)
  if item.packed_in is not none or item.place is :police { return none }
  if standing is :ended(_) | :owner_may_collect(_) { return none }
  if item.category.police is some(due) and @today >= due and not item.has_seen_police {
    return :forward(:police, day(due))
  }

  if standing is :disposable(route) {
    return if @is_uniform(index) { :dispose(route) } else { :unpack }
  }

  due = try item.category.central
  if @today >= due and item.place is not :central { :forward(:central, day(due)) } else { none }
}

fn Model.allows(self, step: Step) -> Bool {
  match step {
    :revise(_, _, _) => true
    :lodge(item) => @is_held(item) and 0 <= @today and @items[item].may_be_claimed(@today)
    :report(call) => call.lost_on <= @today
    :close(at) => @calls.get(at) is some(call)
      and not call.is_closed
      and call.made_on <= @today
      and (@last_entry <= @today or not @matches().any(pair => pair.0 == at))
    _ if @today < @last_entry => false
    :confirm(at, item) | :rule_out(at, item) => @is_match(at, item) and @calls[at].made_on <= @today
    :put_in(item, _) => @is_held(item)
    :unpack(item) => @is_held(item) and not @is_loose(item)
    :correct(item, category) => @is_held(item)
      and category != @items[item].category
      and (@new_treatment(category).is_personal or not @items[item].treatment.is_personal)
    :transfer(item, to) => @is_loose(item) and @items[item].place != to
    :waive(item) => @is_held(item) and @has_finder
    :end(item, ending) => @is_loose(item) and @is_uniform(item) and match ending {
      :returned => @standing(item) is :owner_may_collect(_)
      :released => @standing(item) is :finder_may_collect(_, _)
      :disposed => @standing(item) is :disposable(_)
    }
    :uphold(at) => @requests.get(at) is some(request)
      and request.verdict is :open
      and not @requests.any(other => other.item == request.item and other.verdict is :upheld)
    :dismiss(at) => @requests.get(at) is some(request) and request.verdict is not :dismissed
  }
}

fn Model.is_held(self, item: Size) -> Bool { @items[item].outcome is none }
fn Model.is_loose(self, item: Size) -> Bool { @is_held(item) and @items[item].packed_in is none }

fn Model.apply(edit self, step: Step) {
  before = @matches()
  @record(step)
  ended = before.filter(((call, item)) => not @is_match(call, item))
  if ended.is_empty() or step is :confirm(_, _) { return }

  days = ended.map(pair => @calls[pair.0].claim_day())
  dismissed_on = max(@today, days.max() else @today)
  for edit item in @items {
    if days.any(made_on => made_on <= item.finder_until) {
      item.finder_until = max(item.finder_until, dismissed_on + finder_days)
    }
  }

  @ended_claim_days.append(days)
  @last_decision = max(@last_decision, dismissed_on)
  @last_entry = @today
}

fn Model.record(edit self, step: Step) {
  if step is not :revise(_, _, _) | :report(_) | :close(_) {
    @last_entry = max(@last_entry, @today)
  }

  match step {
    :report(call) => @calls.push(call)
    :confirm(at, item) => {
      @calls[at].checked.push(item)
      @requests.push(Request { item, made_on: @calls[at].claim_day(), is_reported: true })
    }
    :rule_out(at, item) => @calls[at].checked.push(item)
    :close(at) => @calls[at].is_closed = true
    :revise(category, treatment, _) => {
      @revisions[category] = treatment
      for edit item in @items {
        if item.category == category and treatment.is_personal and item.outcome is none {
          item.treatment = treatment
        }
      }
    }
    :put_in(bag, category) => {
      outer = @items[bag]
      treatment = @new_treatment(category)
      stays = outer.has_rule(category, treatment)
      @items.push(Item {
        category,
        logged_as: category,
        treatment,
        place: outer.place,
        trail: if stays { outer.trail } else { [Arrival { on: day(@today), place: outer.place }] },
        owner_until: if stays {
          outer.owner_until
        } else if outer.place is :police and category.police is not none {
          max(category.owner, @today)
        } else {
          category.owner
        },
        finder_until: if stays {
          outer.finder_until
        } else {
          @held_until(category, outer.place) + finder_days
        },
        has_finder_period: category.has_finder_period,
        found_in: bag,
        packed_in: if stays { bag } else { none },
        has_seen_police: outer.place is :police or (stays and outer.has_seen_police),
        is_waived: outer.is_waived,
      })
    }
    :unpack(item) => @items[item].packed_in = none
    :correct(item, category) => @correct(item, category)
    :transfer(item, to) => for other in 0..@items.size {
      if @outermost(other) == item { @arrive(other, to) }
    }
    :waive(item) => for other in 0..@items.size {
      if @origins(other).has(item) { @items[other].is_waived = true }
    }
    :end(item, ending) => {
      to = match @standing(item) {
        :owner_may_collect(name) | :finder_may_collect(name, _) | :disposable(name) => copy name
        else => panic("the step was allowed")
      }

      for other in 0..@items.size {
        if @outermost(other) == item {
          @items[other].outcome = Outcome { ending, to, on: day(@today) }
        }
      }
    }
    :lodge(item) => @requests.push(Request { item, made_on: @today })
    :uphold(at) => @decide(at, :upheld)
    :dismiss(at) => @decide(at, :dismissed)
  }
}

// The day after which the finder's period begins, for something that's taken out of a bag today.
fn Model.held_until(self, category: Category, place: Place) -> Int {
  var until = category.owner
  if @was_asked_for_by(category.owner + finder_days) { until = max(until, @last_decision) }

  if place is :police and category.police is not none { until = max(until, @today) }
  until
}

fn Model.taken_out(self, corrected: Size, category: Category) -> List<Size> {
  treatment = @new_treatment(category)
  var taken = List<Size>()
  for index, item in @items {
    bag = item.packed_in else continue
    if index == corrected and not @items[bag].has_rule(category, treatment) { taken.push(index) }
    if bag == corrected and not item.has_rule(category, treatment) { taken.push(index) }
  }

  taken
}

fn Model.correct(edit self, index: Size, category: Category) {
  for taken in @taken_out(index, category) { @items[taken].packed_in = none }

  was = @items[index]
  var item = Item { ..was, category, treatment: @new_treatment(category) }
  item.has_finder_period =
    category.has_finder_period or (was.has_finder_period and not item.treatment.is_personal)
  is_newly_sent = was.category.police is none and category.police is not none
  if is_newly_sent { item.has_seen_police = was.place is :police }

  if category.group != was.category.group {
    item.owner_until = max(was.owner_until, category.owner)
    if was.is_owed() and not item.is_owed() { item.owner_until = max(item.owner_until, @today) }
    if is_newly_sent and was.place is :police { item.owner_until = max(item.owner_until, @today) }

    item.finder_until = item.owner_until + finder_days
    if was.has_finder_period { item.finder_until = max(item.finder_until, was.finder_until) }
    if @was_asked_for_by(item.finder_until) {
      item.finder_until = max(item.finder_until, @last_decision + finder_days)
    }
  }

  @items[index] = item
}

fn Model.was_asked_for_by(self, last_day: Int) -> Bool {
  days = @requests.map(request => request.made_on) + @ended_claim_days
  days.any(made_on => made_on <= last_day)
}

fn Model.arrive(edit self, index: Size, place: Place) {
  edit item = @items[index]
  item.place = place
  item.trail.push(Arrival { on: day(@today), place })
  if place is :police and item.is_owed() {
    item.owner_until = max(item.owner_until, @today)
    item.finder_until = max(item.finder_until, @today + finder_days)
  }

  if place is :police { item.has_seen_police = true }
}

fn Model.decide(edit self, at: Size, verdict: Verdict) {
  request = @requests[at]
  for index in 0..@items.size {
    if request.verdict is :upheld and not @is_for(request, index) { continue }
    edit until = @items[index].finder_until
    if request.made_on <= until { until = max(until, @today + finder_days) }
  }

  @requests[at].verdict = verdict
  @last_decision = max(@last_decision, @today)
}

fn tag(position: Size) -> Tag { Tag { find: 1, position } }
fn report_id(call: Size) -> ReportId { ReportId { number: call + 1 } }

fn enter(edit register: Register, step: Step, model: Model) {
  on = day(model.today)
  match step {
    :put_in(item, category) => _ = register.log_content(tag(item), label(category.name), on)
    :unpack(item) => register.unpack(tag(item), on)
    :correct(item, category) => {
      taken_out = register.correct(tag(item), category.name, on)
      expect taken_out == model.taken_out(item, category).map(tag)
    }
    :transfer(item, to) => register.transfer(tag(item), to, on)
    :waive(item) => register.waive(tag(item), on)
    :end(item, ending) => register.end(tag(item), ending, on)
    :lodge(item) => _ = register.lodge_claim(tag(item), model.claimant(model.requests.size), on)
    :uphold(at) => register.uphold_claim(ClaimId { find: 1, number: at + 1 }, on)
    :dismiss(at) => register.dismiss_claim(ClaimId { find: 1, number: at + 1 }, on)
    :report(call) => {
      words = call.word.map(word => "{word.name} A") else ""
      loss = Loss {
        category: call.category.name,
        on: day(call.lost_on),
        station: call.station,
        words,
      }

      _ = register.log_report(loss, suzuki, on)
    }
    :confirm(at, item) => _ = register.confirm_match(report_id(at), tag(item), on)
    :rule_out(at, item) => register.rule_out(report_id(at), tag(item), on)
    :close(at) => register.close_report(report_id(at), on)
    :revise(category, treatment, owner_days) => {
      var rules = register.rules
      edit rule = rule_of(edit rules, category.name)
      rule.personal_information = treatment.is_personal
      rule.disposal_route = treatment.route
      rule.owner_period = :days(owner_days)
      register.adopt_rules(rules)
    }
  }
}

// Claims are decided more often than they're lodged, or a run would be on hold for most of its
// time.
fn random_step(edit rng: random.Rng, model: Model) -> Step {
  category = Category.all[rng.below(Category.all.size)]
  if rng.below(25) == 0 {
    route = routes[rng.below(routes.size)]
    return :revise(category, Treatment { is_personal: rng.below(2) == 0, route }, rng.below(20))
  }

  item = rng.below(model.items.size)
  request = rng.below(model.requests.size + 1)
  match rng.below(16) {
    0..=2 => :put_in(item, category)
    3 => :unpack(item)
    4..=5 => :transfer(item, places[rng.below(places.size)])
    6 => :waive(item)
    7 => :lodge(item)
    8..=10 => :uphold(request)
    11..=12 => :dismiss(request)
    else => :end(item, Ending.all[rng.below(Ending.all.size)])
  }
}

// Most reports are of something in the find, and most checks are of a match.
fn random_report_step(edit rng: random.Rng, model: Model) -> Step {
  any_pair = (rng.below(model.calls.size + 1), rng.below(model.items.size))
  (call, item) = if rng.below(4) == 0 {
    any_pair
  } else {
    rng.choice(model.matches()) else any_pair
  }

  category = Category.all[rng.below(Category.all.size)]
  match rng.below(9) {
    0 => :confirm(call, item)
    1..=3 => :rule_out(call, item)
    4..=5 => :close(call)
    else => :report(Call {
      category: if rng.below(3) == 0 { category } else { model.items[item].category },
      lost_on: 1 - rng.below(17),
      station: match rng.below(8) {
        0 => "Meguro"
        1 => "Shibuya"
        else => none
      },
      word: if rng.below(4) == 0 { category } else { none },
      made_on: model.today,
    })
  }
}

fn expect_agreement(register: Register, model: Model) {
  today = day(model.today)
  var duties = List<Duty>()
  expect register.finds[0].objects.size == model.items.size
  for index, item in model.items {
    expect register.standing(tag(index), today) == model.standing(index)
    if model.task(index) is some(task) {
      duties.push(Duty { tag: tag(index), place: item.place, task })
    }

    expect register.object(tag(index)).trail == item.trail
    expect register.object(tag(index)).location() == match (item.outcome, item.packed_in) {
      (some(outcome), _) => :gone(outcome)
      (none, none) => :loose(item.place)
      (none, some(_)) => :packed(item.place, tag(model.outermost(index)))
    }
  }

  for (call, item) in model.matches() {
    duties.push(Duty {
      tag: tag(item),
      place: model.items[item].place,
      task: :check(report_id(call)),
    })
  }

  expect register.duties(today) == duties
}

test "the register accepts, refuses and reports as the model does" (
  seed: u64,
  category: Category,
  has_finder: Bool,
  has_namesakes: Bool,
) {
  has_reports = each(false, true)
  has_corrections = each(false, true)
  var rng = random.new(seed), register = empty_register()
  intake = Intake { on: day(0), station: "Shibuya", finder: if has_finder { "Sato" } else { none } }
  _ = register.log_find(label(category.name), intake)
  first = Item {
    category,
    logged_as: category,
    treatment: first_treatment(category),
    place: places[0],
    trail: [Arrival { on: day(0), place: places[0] }],
    owner_until: category.owner,
    finder_until: category.owner + finder_days,
    has_finder_period: category.has_finder_period,
  }

  var model = Model { has_finder, has_namesakes, items: [first] }

  var calendar = 0
  for _ in 0..90 {
    if rng.below(4) == 0 { calendar += 1 }
    days_backdated = if rng.below(9) == 0 { 1 + rng.below(6) } else { 0 }
    model.today = calendar - days_backdated
    is_about_report = has_reports and rng.below(4) == 0
    step = if is_about_report {
      random_report_step(edit rng, model)
    } else if has_corrections and rng.below(7) == 0 {
      Step.correct(rng.below(model.items.size), Category.all[rng.below(Category.all.size)])
    } else {
      random_step(edit rng, model)
    }

    var is_accepted = true
    enter(edit register, step, model) catch _ { is_accepted = false }
    expect is_accepted == model.allows(step)
    if is_accepted { model.apply(step) }
    expect_agreement(register, model)
  }

  expect json.decode_saved<Register>(json.encode(register)) == register
  expect json.decode_saved<Register>(as_version_2(register)) == register
}
