// The survey that's open, its history, and all that's worked out from it.
import storage
import extra/undo
import widgets/toasts
import ./rules/attention { Attention, Cause, Drawing }
import ./rules/items { Item }
import ./rules/measuring { Measurements }
import ./rules/outlook { Outlook }
import ./rules/survey { Survey }
import ./samples { Sample }

const first_survey = Sample.saltby.survey()

live saved = storage.slot("survey", first_survey, on.outside_change: take_outside_change())
pub var settled: Survey = @saved.value
var history = undo.History<Survey>.new(max_steps: 200)

// This is shown in place of the settled survey during a drag.
var draft: Survey? = none

// This goes up whenever the settled survey changes, so that a drag or a question can tell that it's
// out of date.
pub var revision = 0

pub live survey = @draft else @settled
pub live outlook = Outlook.of(@survey)
pub live gaps = @outlook.gaps()
pub live can_undo = @history.can_undo()
pub live can_redo = @history.can_redo()

var attention = Attention {}
pub live selected = @attention.selected
pub live selected_wall = @selected?.wall_position()
pub live drawing = @attention.drawing

// The house whose way in is shown.
pub live watched = house_to_watch(@attention.chosen_house, @outlook)

task report_damage {
  if @saved.is_unreadable {
    toasts.show(
      "The survey that was kept in this browser couldn't be read.",
      kind: :error,
      duration: 0s,
    )
  }
}

// Until one is chosen, it's the first house that a gap shelters, since that has the most to show.
fn house_to_watch(chosen: Size?, outlook: Outlook) -> Size? {
  if chosen is some(house) and house < outlook.fates.size { return house }
  if outlook.fates.is_empty() { return none }
  outlook.fates.find_where(fate => fate.is_sheltered()) else 0
}

pub fn select(item: Item?) {
  @attention.selected = item
  if item is some(:house(house)) { @attention.chosen_house = house }
}

pub fn set_drawing(drawing: Drawing?) { @attention.drawing = drawing }

pub fn has_changed_since(earlier: Int) -> Bool { @revision != earlier }

pub fn preview(next: Survey) { @draft = next }
pub fn drop_preview() { @draft = none }

// Tells the surveyor which limit a survey is over, and returns true if there was one.
pub fn refuse_if_too_large(survey: Survey) -> Bool {
  limit = survey.excess() else return false
  toasts.show("A survey can have at most {limit}.", kind: :error)
  true
}

// Makes a change as one step that can be undone, and saves it. Returns false if it's refused.
pub fn commit(next: Survey) -> ignorable Bool { take_step(next, :own_edit) }

// Puts another survey on the desk.
pub fn open(survey: Survey) { _ = take_step(survey, :other_survey) }

pub fn take_in(measurements: Measurements) {
  _ = take_step(measurements.applied_to(@settled), :measurements)
}

fn take_step(next: Survey, cause: Cause) -> Bool {
  @draft = none
  if refuse_if_too_large(next) { return false }
  if next == @settled {
    // There's nothing to undo or save, but opening the same survey is still a fresh start.
    @attention = @attention.after(cause, next, next)
  } else {
    @history.record(@settled)
    go_to(next, cause)
  }

  true
}

pub fn undo() {
  var earlier = copy @settled
  if @history.undo(edit earlier) { go_to(earlier, :own_edit) }
}

pub fn redo() {
  var later = copy @settled
  if @history.redo(edit later) { go_to(later, :own_edit) }
}

fn go_to(version: Survey, cause: Cause) {
  settle(version, cause)
  @saved.set(version)
}

// Undo would erase another tab's work, so the history goes.
fn take_outside_change() {
  @history.clear()
  settle(@saved.value, :other_tab)
}

fn settle(next: Survey, cause: Cause) {
  @attention = @attention.after(cause, @settled, next)
  @settled = next
  @draft = none
  @revision += 1
}
