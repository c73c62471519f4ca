// The survey that's open, and all that's worked out from it.
import ./rules/outlook { Outlook }
import ./samples { Sample }

pub var survey = Sample.saltby.survey()
pub live outlook = Outlook.of(@survey)
