// Opening and saving files, and starting over from a sample.
import browser
import widgets/dialog
import widgets/toasts
import ./desk
import ./documents/measurements_csv
import ./documents/report
import ./documents/survey_file
import ./hand
import ./rules/measuring { Measurements }
import ./rules/survey { Survey }
import ./samples { Sample }
import ./tools
import ./viewport
import ./words

const most_bytes = 1_000_000

// The survey that this tab last saved to a file, or opened from one.
var filed: Survey? = none

// Whether the survey that's open could be had again, from a file or from the samples.
pub fn has_another_copy() -> Bool {
  @filed == desk.survey or Sample.all.any(sample => sample.survey() == desk.survey)
}

pub action start_from(sample: Sample) {
  skip if running

  claim never uses desk.go_to except [desk.open]

  _ = await open_survey(sample.survey())
}

// A saved survey takes the place of the one that's open, and a CSV's measurements are taken into
// it.
pub action open(file: File) {
  queue if running

  claim never uses desk.go_to except [desk.open, desk.take_in]

  if Files.size(file) > most_bytes { return complain("That file is too large to be a survey.") }
  text = await Files.read_text(file) else return complain("That file isn't UTF-8 text.")
  if hand.is_dragging { hand.cancel() }
  if text.trim().starts_with("\{") {
    survey = survey_file.read(text) catch problem { return complain(problem.reason) }
    if await open_survey(survey) { @filed = survey }
  } else {
    measurements = measurements_csv.read(text) catch problem { return complain(problem.reason) }
    await open_measurements(measurements)
  }
}

// Returns false if the survey is too large, or the one that's open is to stay.
fn open_survey(survey: Survey) -> Bool {
  if desk.refuse_if_too_large(survey) { return false }
  question = Question {
    title: "Replace {desk.survey.title}?",
    detail: "It may not be in a file as it is now. Undo can bring it back, but only until this tab is closed or reloaded. To keep it, cancel and choose Save.",
    yes: "Replace it",
    if_too_late: "{survey.title} wasn't opened",
  }

  if not await may_erase(question) { return false }
  hand.cancel()
  desk.open(survey)
  tools.take_up(:drag)
  viewport.show_whole_sheet()
  toasts.show("Opened {survey.title}. Undo brings back what was here.")
  true
}

fn open_measurements(measurements: Measurements) {
  if desk.refuse_if_too_large(measurements.applied_to(desk.survey)) { return }
  if measurements.losses_in(desk.survey) is some(losses) {
    question = Question {
      title: "Replace old measurements?",
      detail: "That file would erase {words.losses(losses)}. The survey may not be in a file as it is now. Undo can bring back what goes, but only until this tab is closed or reloaded. To keep it, cancel and choose Save.",
      yes: "Replace them",
      if_too_late: "That file wasn't taken in",
    }

    if not await may_erase(question) { return }
  }

  hand.cancel()
  changes = measurements.changes_to(desk.survey)
  desk.take_in(measurements)
  toasts.show(words.notice(changes), kind: :success)
}

// What the page asks before it erases work, and what it says if a yes comes too late.
data Question { title: Text, detail: Text, yes: Text, if_too_late: Text }

// Asks, unless the survey has another copy. A yes is no good if the survey has changed meanwhile.
fn may_erase(question: Question) -> Bool {
  if has_another_copy() { return true }
  asked_about = desk.revision
  is_agreed = await dialog.confirm(
    question.title,
    detail: question.detail,
    accept: question.yes,
    is_destructive: true,
  )
  if not is_agreed { return false }
  if not desk.has_changed_since(asked_about) { return true }
  complain("{question.if_too_late}, since the survey changed while the question was open.")
  false
}

fn complain(reason: Str) { toasts.show(reason, kind: :error, duration: 12s) }

pub fn save_survey() {
  Files.download(File([survey_file.write(desk.survey)], "{desk.survey.title}.json"))
  @filed = desk.survey
}

pub fn save_report() {
  Files.download(File([report.write(desk.survey, desk.outlook)], "{desk.survey.title} houses.csv"))
}
