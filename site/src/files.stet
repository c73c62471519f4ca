// Opening and saving files, and starting over from a sample.
import browser
import widgets/dialog
import widgets/toasts
import ./desk
import ./documents/measurements_csv
import ./documents/report
import ./documents/survey_file
import ./hand
import ./rules/survey { Survey }
import ./samples { Sample }
import ./viewport
import ./words

const most_bytes = 1_000_000

// The survey that this tab last saved to a file, or opened from one.
var filed: Survey? = none

// Whether the survey that's open could be had again, from a file or from the samples.
pub fn has_another_copy() -> Bool {
  @filed == desk.survey or Sample.all.any(sample => sample.survey() == desk.survey)
}

pub action start_from(sample: Sample) {
  skip if running

  claim never uses desk.go_to except [desk.open]

  _ = await replace_with(sample.survey())
}

// Asks, unless the survey has another copy. A yes is no good if the survey has changed meanwhile,
// and then the page says `too_late`.
fn may_erase(question: Str, detail: Str, accept: Str, too_late: Str) -> Bool {
  if has_another_copy() { return true }
  asked_about = desk.revision
  if not await dialog.confirm(question, detail: detail, accept: accept, is_destructive: true) {
    return false
  }

  if not desk.has_changed_since(asked_about) { return true }
  complain("{too_late}, since the survey changed while the question was open.")
  false
}

// Returns false if the survey is too large, or the one that's open is to stay.
fn replace_with(survey: Survey) -> Bool {
  if not desk.accepts(survey) { return false }
  may_go = await may_erase(
    "Replace {desk.survey.title}?",
    "It may not be in a file as it is now. Undo can bring it back, but only until this tab is closed or reloaded. To keep it, cancel and choose Save.",
    "Replace it",
    "{survey.title} wasn't opened",
  )

  if not may_go { return false }
  hand.cancel()
  desk.open(survey)
  hand.take_up(:drag)
  viewport.zoom_by(0.0)
  toasts.show("Opened {survey.title}. Undo brings back what was here.")
  true
}

// A survey takes the place of the one that's open, and a list of spots and walls is taken into it.
pub action open(file: File) {
  queue if running

  claim never uses desk.go_to except [desk.open, desk.take_in]

  if Files.size(file) > most_bytes { return complain("That file is too large to be a survey.") }
  text = await Files.read_text(file) else return complain("That file isn't UTF-8 text.")
  if hand.is_dragging { hand.cancel() }
  await take_in(text) catch problem { complain(problem.reason) }
}

fn take_in(text: Str) {
  if text.trim().starts_with("\{") {
    survey = survey_file.read(text)
    if await replace_with(survey) { @filed = survey }
    return
  }

  measured = measurements_csv.read(text)
  if not desk.accepts(measured.applied_to(desk.survey)) { return }
  if measured.losses_in(desk.survey) is some(losses) {
    may_go = await may_erase(
      "Replace old measurements?",
      "That file would erase {words.losses(losses)}. The survey may not be in a file as it is now. Undo can bring back what goes, but only until this tab is closed or reloaded. To keep it, cancel and choose Save.",
      "Replace them",
      "That file wasn't taken in",
    )

    if not may_go { return }
  }

  hand.cancel()
  changes = measured.changes_to(desk.survey)
  desk.take_in(measured)
  toasts.show(words.notice(changes), kind: :success)
}

fn complain(reason: Str) { toasts.show(reason, kind: :error, duration: 12s) }

pub fn save_survey() {
  Files.download(File([survey_file.write(desk.survey)], "{desk.survey.title}.json"))
  @filed = desk.survey
}

pub fn save_report() {
  Files.download(File([report.write(desk.survey, desk.outlook)], "{desk.survey.title} houses.csv"))
}
