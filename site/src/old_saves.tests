// Tales as the page's first edition saved them. They're spelled out, so that they stay as they were
// whatever becomes of the code, and what's expected of them is what that page showed.
import test_tabs { css, wait }
import ./player { open_stored }

with test_tabs

// The oracle has just given way to Marta, who cited an exception.
const gave_way = [
  `{"seed":11,"moves":["go_on"`,
  `{"pronounce":{"index":0,"circle":[],"meaning":{"words":"a coming storm","counsel":"wary"}}}`,
  `"go_on"`,
  `{"pronounce":{"index":0,"circle":[],"meaning":{"words":"plenty to share","counsel":"generous"}}}`,
  `"go_on"`,
  `{"pronounce":{"index":3,"circle":[],"meaning":{"words":"an open door","counsel":"bold"}}}`,
  `"go_on","go_on"`,
  `{"pronounce":{"index":0,"circle":[],"meaning":{"words":"a slow ripening","counsel":"patient"}}}`,
  `"go_on"`,
  `{"pronounce":{"index":0,"circle":[],"meaning":{"words":"a slow ripening","counsel":"patient"}}}`,
  `{"answer":{"excuse":{"shares_with":"island"}}},"go_on"`,
  `{"pronounce":{"index":0,"circle":[],"meaning":{"words":"a journey","counsel":"bold"}}}`,
  `"go_on","go_on"`,
  `{"pronounce":{"index":1,"circle":[],"meaning":{"words":"a false friend","counsel":"wary"}}}`,
  `{"answer":"concede"}]}`,
].join(",")

test "an old tale in which giving way dropped a condition stands as it was, and can be played on" {
  set_time_limit(2m)
  tab = open_stored(gave_way)
  expect tab.texts(css(".declaration"))
    == ["You declare that a moon means ‘a slow ripening’, and that Aldous must be patient."]

  tab.click("Go on")
  tab.reload()
  tab.click("Watch through the window")
  wait(5s)
  expect tab.texts(css(".remark")) == [
    "Odo: “That’s a fork! On Monday the oracle told me that it means ‘a coming storm’. So I must be wary.”",
    "Wren: “No, no. On Monday the oracle told me that it means ‘an open door’!”",
  ]

  tab.click("Handbook")
  expect tab.texts(css("[aria-label='The Moon'] .occasion")) == [
    "Told to Marta on Monday.",
    "Told to Hesper on Tuesday, but only when it comes with an island.",
    "Told to Aldous on Wednesday.",
    "Told to Aldous on Wednesday, and hastily taken back.",
  ]
}
