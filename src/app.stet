// The state of the interface, and what the lead can do to it. It knows nothing about keys or files.
import ./form { Field, Form, Mistake }
import ./item { Item }
import ./plan { Plan, Problem }
import ./review { Review }
import ./rewiring { Answer }
import ./rewiring_report
import ./wording { Finding }

pub table Screen | title: Str {
  outline        | "1 Outline"
  startup        | "2 Startup"
  checklists     | "3 Checklists"
}

pub type Dialog = closed | form(Form) | plug(OutletChoice) | rewire(Frozen<RewiringOffer>)

// `targets` has the rows that the selected item could be plugged into, and `chosen` is one of its
// indexes.
pub data OutletChoice { targets: List<Size>, chosen: Size = 0 }

pub data RewiringOffer { answer: Answer, findings: List<Finding> }

// One that's lasting stays until an arrow key or a change, and any other until the next key.
pub data Notice { text: Text, is_lasting: Bool = false }

// What undo goes back to, or redo forward to. `change` is what lies between, as in "adding Urn".
data Version { plan: Frozen<Plan>, selected: Size, change: Text }

// The state is copied for every key, so its large parts are Frozen.
pub type App {
  pub readonly plan: Frozen<Plan>,
  pub readonly reviews: Frozen<List<Review>>,
  // A row of the plan, or 0 if it's empty.
  pub selected: Size = 0,
  pub screen: Screen = :outline,
  pub dialog: Dialog = :closed,
  pub notice: Notice? = none,
  // The caller writes them, and clears this.
  pub wants_checklists: Bool = false,
  // Whether the lead has made any change in this run, even one that's been undone.
  pub readonly has_changed: Bool = false,
  earlier: List<Version> = [],
  later: List<Version> = [],
}
  claim review.are_current(@reviews.value, @plan.value)

pub fn App.new(take plan: Plan) -> App {
  App { reviews: Frozen.of(review.all(plan)), plan: Frozen.of(plan) }
}

pub fn App.has_items(self) -> Bool { not @plan.rows.is_empty() }

pub fn App.shows_findings(self) -> Bool { @has_items() and @screen is not :checklists }

// Returns the review of the generator that powers this row.
pub fn App.review_at(self, at: Size) -> read Review? {
  claim (result is not none) == @plan.value.has_power(at)
  claim if result is some(reviewed) {
    reviewed.is_of(@plan.value) and @plan.generator_of(at) == reviewed.generator()
  }

  generator = try @plan.generator_of(at)
  @reviews.value.first_where(reviewed => reviewed.generator() == generator)
}

// Returns the row that the findings and their keys are for. That's the selected one, except that
// the startup screen has no place for what has no power, and offers its first step instead.
pub fn App.subject(self) -> Size {
  if @screen is not :startup or @plan.generator_of(@selected) is not none { return @selected }
  for reviewed in @reviews.value {
    if reviewed.circuit.order.first() is some(load) { return load.row }
  }

  @selected
}

// Every change to the plan comes through here, so the reviews on the screen are never stale.
// Returns the version that it replaces.
fn App.show_version(edit self, take version: Version) -> Version {
  replaced = Version { plan: @plan, selected: @selected, change: version.change }
  @reviews = Frozen.of(review.all(version.plan.value))
  @plan = version.plan
  @selected = version.selected
  replaced
}

// Makes a change that can be undone. `make` returns the row to select afterward.
fn App.change_plan<E>(edit self, take change: Text, make: fn(edit Plan) -> Size fails E) {
  var plan = copy @plan.value
  selected = make(edit plan)
  if plan == @plan.value { return }
  @has_changed = true
  @notice = none
  @later.clear()
  replaced = @show_version(Version { plan: Frozen.of(plan), selected, change })
  @earlier.push(replaced)
}

pub fn App.can_undo(self) -> Bool { not @earlier.is_empty() }

pub fn App.can_redo(self) -> Bool { not @later.is_empty() }

pub fn App.undo(edit self) {
  // The plan that's left is the next to be redone, ahead of any others.
  claim if (old @earlier).last() is some(version) {
    @plan == version.plan
      and @later.map(kept => kept.plan) == (old @later).map(kept => kept.plan) + [old @plan]
  }

  version = @earlier.pop() else return
  replaced = @show_version(version)
  effect = if @plan.rows.size < replaced.plan.rows.size { ", which removed it" } else { "" }
  @notice = Notice { text: "Undid {replaced.change}{effect}. Press y to redo.", is_lasting: true }
  @later.push(replaced)
}

pub fn App.redo(edit self) {
  // It gives back just what the latest undo left, and can be undone in turn.
  claim if (old @later).last() is some(version) {
    @plan == version.plan
      and @later == (old @later)[..(old @later).size - 1]
      and @earlier.last()?.plan == old @plan
  }

  version = @later.pop() else return
  replaced = @show_version(version)
  @notice = Notice { text: "Redid {replaced.change}. Press z to undo.", is_lasting: true }
  @earlier.push(replaced)
}

pub fn App.open_selected(edit self) {
  @dialog = :form(Form.of(@plan.rows[@selected].item, @selected))
}

// Adds the item, or puts it in place of the one in this row.
fn App.enter_item(edit self, item: Item, row: Size?) {
  at = row else return @change_plan("adding {item.name}", (edit plan) => plan.add(item))
  new_name = if item.name == @plan.name(at) { "" } else { " to {item.name}" }
  @change_plan("changing {@plan.name(at)}{new_name}", (edit plan) => {
    plan.replace(at, item)
    at
  })
}

// Saves the item and closes its form. If it's refused, returns the field to correct.
pub fn App.submit_form(edit self) -> Field? {
  :form(form) = copy @dialog else panic("a form is open")
  @enter_item(form.item(), form.row) catch e {
    mistake = match e {
      Mistake(typed) => typed
      Problem(problem) => Mistake {
        field: if problem is :too_few_outlets(_) { :outlets } else { :name },
        message: problem.message(),
      }
    }

    @dialog = :form(Form { ..form, complaint: mistake.message })
    return mistake.field
  }

  @dialog = :closed
  @screen = :outline
  none
}

pub fn App.choose_outlet(edit self) {
  targets = List
    .filled_by(@plan.rows.size, at => Size(at))
    .filter(at => @plan.value.can_plug(@selected, at))
  if targets.is_empty() {
    @notice = Notice {
      text: "There's no free outlet for {@plan.name(@selected)}. Add a cord, or unplug something.",
    }
  } else {
    @dialog = :plug(OutletChoice { targets })
  }
}

pub fn App.plug_into_chosen(edit self) {
  :plug(choice) = replace(edit @dialog, :closed) else panic("an outlet is being chosen")
  (at, target) = (@selected, choice.targets[choice.chosen])
  change = "plugging {@plan.name(at)} into {@plan.name(target)}"

  // allow(slow-guard): It runs once for each key.
  @change_plan(change, (edit plan) => plan.plug(at, target))
}

// The selection follows the item to the end of the outline.
pub fn App.unplug_selected(edit self) {
  at = @selected
  if @plan.parent(at) is none { return }
  branch_size = @plan.branch_end(at) - at
  @change_plan("unplugging {@plan.name(at)}", (edit plan) => {
    plan.unplug([at])
    plan.rows.size - branch_size
  })
}

pub fn App.remove_selected(edit self) {
  at = @selected
  name = copy @plan.name(at)
  @change_plan("deleting {name}", (edit plan) => {
    plan.remove(at)
    if at == plan.rows.size and at > 0 { at - 1 } else { at }
  })

  @notice = Notice { text: "Deleted {name}. Press z to undo.", is_lasting: true }
}

// Locks the selected appliance, or unlocks it.
pub fn App.toggle_lock(edit self) {
  at = @selected
  var item = copy @plan.rows[at].item
  :appliance(appliance) = edit item.kind else panic("only an appliance has a lock")
  appliance.is_locked = not appliance.is_locked
  verb = if appliance.is_locked { "locking" } else { "unlocking" }
  @change_plan("{verb} {item.name}", (edit plan) => {
    plan.replace(at, item) catch _ { panic("a lock keeps a plan valid") }
    at
  })
}

// Swaps this appliance with its neighbor in the startup order, if it has one on that side, and then
// selects it.
pub fn App.move_in_order(edit self, at: Size, direction: Int) {
  reviewed = @review_at(at) else panic("only what has power is in an order")
  var order = reviewed.circuit.order.map(load => load.row)
  step = order.find(at) else panic("only an appliance is in an order")
  if not 0 <= step + direction < order.size { return }
  order.swap(step, step + direction)
  change = "starting {@plan.name(at)} {if direction < 0 { "earlier" } else { "later" }}"
  @change_plan(change, (edit plan) => {
    plan.set_order(order)
    at
  })
}

// Takes the better order, or the proposal to unplug, for this row's generator, and selects the row.
pub fn App.follow_advice(edit self, row: Size) {
  claim (old self).review_at(row) is some(shown)
    and shown.is_carried_out((old @plan).value, @plan.value)
    and shown.spares_locks((old @plan).value)

  reviewed = copy (@review_at(row) else panic("only what has power gets advice"))
  proof review.advice_spares_locks(reviewed, @plan.value)
  name = copy @plan.name(row)
  advice = if reviewed.verdict is :overloaded(_) { "shedding load" } else { "the better order" }
  @change_plan("{advice} on {@plan.name(reviewed.generator())}", (edit plan) => {
    reviewed.apply(edit plan)

    // If that item was unplugged, the result is still to be seen at its generator.
    at = plan.rows.find_where(kept => kept.item.name == name) else panic("no item is removed")
    if plan.generator_of(at) is none { reviewed.generator() } else { at }
  })
}

pub fn App.propose_rewiring(edit self) {
  answer = rewiring.propose(@plan.value, @reviews.value)
  findings = rewiring_report.findings(@plan.value, @reviews.value, answer)
  @dialog = :rewire(Frozen.of(RewiringOffer { answer, findings }))
}

// Closes the proposal, and makes its changes as one. The selection stays with its item.
pub fn App.take_rewiring(edit self) {
  claim (old self).dialog is :rewire(shown) and match shown.answer.outcome {
    :found(taken) => rewiring.is_moved((old @plan).value, @plan.value, taken.places, taken.moves)
      and rewiring.keeps_essentials_powered((old @plan).value, @plan.value, taken.places)
      and rewiring.keeps_locked_plugs((old @plan).value, @plan.value, taken.places)
      and rewiring.every_generator_passes(@plan.value)
    :not_found(_) | :overloaded_by_locks(_) => @plan.value == (old @plan).value
  }

  :rewire(offer) = replace(edit @dialog, :closed) else panic("a rewiring is on offer")
  :found(found) = offer.answer.outcome else return
  if found.before != @plan.value { panic("the plan can't change while a dialog is open") }
  selected = found.places[@selected]
  @change_plan("the rewiring", (edit plan) => {
    plan = found.after
    selected
  })
}
