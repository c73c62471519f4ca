// Opening and saving files, and starting over from a sample.
import browser
import widgets/dialog
import widgets/toasts
import ./desk
import ./documents
import ./hand
import ./rules/survey { Survey }
import ./samples { Sample }
import ./viewport
import ./words

const most_bytes = 1_000_000

// The survey that this tab last saved to a file, or opened from one.
var filed: Survey? = none

// Whether the survey that's open could be had again, from a file or from the samples.
pub fn has_another_copy() -> Bool {
  @filed == desk.survey or Sample.all.any(sample => sample.survey() == desk.survey)
}

pub action start_from(sample: Sample) {
  skip if running

  _ = await replace_with(sample.survey())
}

// Returns false if the survey is too large, or the one that's open is to stay.
fn replace_with(survey: Survey) -> Bool {
  claim never uses desk.commit except [desk.open]

  if not desk.accepts(survey) { return false }
  may_go = has_another_copy()
    or await dialog.confirm(
      "Replace {desk.survey.title}?",
      detail: "It may not be in a file as it is now. Undo can bring it back, but only until this tab is closed or reloaded. To keep it, cancel and choose Save.",
      accept: "Replace it",
      is_destructive: true,
    )

  if not may_go { return false }
  desk.open(survey)
  hand.take_up(:drag)
  viewport.zoom_by(0.0)
  toasts.show("Opened {survey.title}. Undo brings back what was here.")
  true
}

// A survey takes the place of the one that's open, and a list of spots and walls is taken into it.
pub action open(file: File) {
  queue if running

  if Files.size(file) > most_bytes { return complain("That file is too large to be a survey.") }
  text = await Files.read_text(file) else return complain("That file isn't UTF-8 text.")
  hand.cancel()
  await take_in(text) catch problem { complain(problem.reason) }
}

fn take_in(text: Str) {
  claim never uses desk.commit except [desk.open, desk.take_in]

  if text.trim().starts_with("\{") {
    survey = documents.read_survey(text)
    if await replace_with(survey) { @filed = survey }
    return
  }

  measured = documents.read_list(text)
  changes = measured.changes_to(desk.survey)
  if desk.take_in(measured) { toasts.show(words.notice(changes), kind: :success) }
}

fn complain(reason: Str) { toasts.show(reason, kind: :error, duration: 12s) }

pub fn save_survey() {
  Files.download(File([documents.write_survey(desk.survey)], "{desk.survey.title}.json"))
  @filed = desk.survey
}

pub fn save_report() {
  Files.download(
    File([documents.report(desk.survey, desk.outlook)], "{desk.survey.title} houses.csv")
  )
}
