import test_tabs { BrowserTab, css, open_tab }
import ../player { open_saved, pause }
import ../rules/stand_ins { sketched, surveyed }

with test_tabs

const evidence: List<Text> = ["Star gone: rock", "Star seen: empty space", "Measured edge"]

fn legend(tab: BrowserTab) -> List<Text> { tab.texts(css(".legend li")) }

test "a new moon's legend has the aim and the evidence, and a far moon's has the forecast too" {
  expect legend(open_tab("/?moon=8")) == ["Tonight's aim"] + evidence
  expect legend(open_tab("/?moon=250"))
    == ["Tonight's aim"] + evidence + ["Track's margin", "Cloud bank"]
}

test "the legend keeps the aim during every pass but the last" {
  tab = open_saved(surveyed(1, [], 3))
  tab.click("Watch the pass")
  expect legend(tab) == ["Tonight's aim"] + evidence
  tab.click("Skip ahead")
  pause()
  tab.click("Watch the pass")
  expect legend(tab) == evidence
}

test "the legend has only the evidence until the verdict, and then the drawing and the edges" {
  tab = open_saved(sketched(1, []))
  expect legend(tab) == evidence
  tab.click("Reveal the moon")
  expect tab.is_visible("Here it comes") and legend(tab) == evidence
  tab.click("Skip ahead")
  expect legend(tab) == ["Your drawing", "Measured edge"]
}
