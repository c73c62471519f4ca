// Getting surveys and files into the page, and out of it.
import json
import test_tabs { BrowserTab, TestFile, css, open_blank_tab, wait }
import ../rules/survey { Survey }
import ../samples { Sample }
import ./reading { notices }

pub fn open_with(survey: Survey, browser: Str = "tab") -> BrowserTab {
  tab = open_blank_tab(browser: browser)
  store_survey(tab, survey)
  tab.visit("/")
  tab
}

// A page that's open takes this for another tab's change.
pub fn store_survey(tab: BrowserTab, survey: Survey) {
  tab.store(:local, "survey", json.encode(survey))
}

pub fn open_sample(tab: BrowserTab, sample: Sample) {
  tab.click("New")
  tab.click(sample.label)
}

pub fn open_file(tab: BrowserTab, contents: [u8]) {
  tab.add_file("chosen.txt", "text/plain", contents)
  tab.type(css("input[type=file]"), "chosen.txt")
  wait(100ms)
}

// Returns all that the page says about the file.
pub fn open_rows(tab: BrowserTab, rows: [Text]) -> List<Text> {
  earlier = tab.count(css(".toast"))
  open_file(tab, "east,north,height,wall\n{rows.join("\n")}")
  notices(tab)[..tab.count(css(".toast")) - earlier]
}

pub fn download_survey(tab: BrowserTab) -> ignorable TestFile {
  download(tab, "The survey, to open later")
}

// Returns its rows, with the header first.
pub fn download_report(tab: BrowserTab) -> List<Text> {
  download(tab, "The houses' levels, as CSV").text().lines().map(row => Text(row))
}

fn download(tab: BrowserTab, choice: Str) -> TestFile {
  tab.click("Save")
  tab.click(choice)
  tab.downloads().last() else panic("nothing was downloaded")
}
