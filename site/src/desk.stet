// The survey that's open, its history, and all that's worked out from it.
import storage
import extra/undo
import widgets/toasts
import ./rules/items { Item }
import ./rules/measuring { Measured }
import ./rules/outlook { Outlook }
import ./rules/survey { Survey }
import ./samples { Sample }

const first_survey = Sample.saltby.survey()

live saved = storage.slot("survey", first_survey, on.outside_change: take_outside_change())
var settled: Survey = @saved.value
var history = undo.History<Survey>.new(max_steps: 200)

// This is shown in place of the settled survey during a drag.
var draft: Survey? = none

// This goes up whenever the settled survey changes, so that a drag or a question can tell that it's
// out of date.
pub var revision = 0

pub live survey = @draft else @settled
pub live outlook = Outlook.of(@survey)
pub live gaps = @outlook.gaps()
pub live can_undo = @history.can_undo()
pub live can_redo = @history.can_redo()

pub var selected: Item? = none
pub live selected_wall = @selected?.wall_position()

// The wall that's being drawn, if it has got as far as a second corner.
pub var unfinished_wall: Size? = none

// The house whose way in is shown. It stays so while other things are selected, so that one can
// watch it while dragging a line.
var watched_house: Size? = none
pub live watched = house_to_watch(@watched_house, @outlook)

task report_damage {
  if @saved.is_unreadable {
    toasts.show(
      "The survey that was kept in this browser couldn't be read.",
      kind: :error,
      duration: 0s,
    )
  }
}

// Until one is chosen, it's the first house that a gap shelters, since that has the most to show.
fn house_to_watch(chosen: Size?, outlook: Outlook) -> Size? {
  if chosen is some(house) and house < outlook.fates.size { return house }
  if outlook.fates.is_empty() { return none }
  outlook.fates.find_where(fate => fate.is_sheltered()) else 0
}

pub fn select(item: Item?) {
  @selected = item
  if item is some(:house(house)) { @watched_house = house }
}

pub fn has_changed_since(earlier: Int) -> Bool { @revision != earlier }

pub fn leave_unfinished(wall: Size?) { @unfinished_wall = wall }

pub fn preview(next: Survey) { @draft = next }
pub fn drop_preview() { @draft = none }

// Whether a survey is within the limits. If it isn't, this says which it's over.
pub fn accepts(survey: Survey) -> Bool {
  limit = survey.excess() else return true
  toasts.show("A survey can have at most {limit}.", kind: :error)
  false
}

// Makes a change as one step that can be undone, and saves it. Returns false if it's refused.
pub fn commit(next: Survey) -> ignorable Bool {
  @draft = none
  if not accepts(next) { return false }
  if next != @settled {
    @history.record(@settled)
    go_to(next)
  }

  true
}

// Puts another survey on the desk.
pub fn open(survey: Survey) {
  @selected = none
  @watched_house = none
  commit(survey)
}

// What's selected or being drawn may be among what's replaced.
pub fn take_in(measured: Measured) {
  before = copy @settled
  commit(measured.applied_to(before))
  if @settled != before { @selected = none }
  if @settled.walls != before.walls { @unfinished_wall = none }
}

pub fn undo() {
  var earlier = copy @settled
  if @history.undo(edit earlier) { go_to(earlier) }
}

pub fn redo() {
  var later = copy @settled
  if @history.redo(edit later) { go_to(later) }
}

fn go_to(version: Survey) {
  settle(version)
  @saved.set(version)
}

// Undo would erase another tab's work, so the history goes.
fn take_outside_change() {
  @history.clear()
  @unfinished_wall = none
  settle(@saved.value)
}

// Items are known by their positions, which may all have changed if a list's size has.
fn settle(next: Survey) {
  if next.houses.size != @settled.houses.size { @watched_house = none }
  if next.walls.size != @settled.walls.size { @unfinished_wall = none }
  if counts_of(next) != counts_of(@settled) or may_have_moved_along(@settled, next) {
    @selected = none
  }

  @settled = next
  @draft = none
  @revision += 1
}

fn counts_of(survey: Survey) -> (Size, Size, Size, List<Int>) {
  corners = survey.walls.map(wall => wall.corners.size)
  (survey.contours.lines.size, survey.spots.size, survey.houses.size, corners)
}

// An edit changes one spot or wall. Undoing or redoing a CSV can drop some and add as many others.
fn may_have_moved_along(before: Survey, after: Survey) -> Bool {
  differences(before.spots, after.spots) > 1 or differences(before.walls, after.walls) > 1
}

fn differences<T: Equal>(before: [T], after: [T]) -> Int {
  var count = 0
  for i in 0..min(before.size, after.size) {
    if before[i] != after[i] { count += 1 }
  }

  count
}
