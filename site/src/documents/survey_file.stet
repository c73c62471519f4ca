// A whole survey, as Save writes it and Open reads it.
import format { Flat }
import json { Json }
import ../rules/survey { Survey }
import ./unreadable { Unreadable }

// Inside another type, a survey has no version. So a file is held to today's rules and refused if
// it breaks one, where the browser's own copy would be upgraded.
data SurveyFile is Json { survey: Flat<Survey> }

pub fn write(survey: Survey) -> Text { json.encode(SurveyFile { survey: Flat(survey) }) }

pub fn read(text: Str) -> Survey fails Unreadable {
  file = json.decode<SurveyFile>(text) catch problem {
    fail Unreadable { reason: "That isn't a survey that this page can open: {problem}." }
  }

  file.survey.value
}
