import test_tabs { css }
import ../builders { file_of }
import ../files/sheets { Sheets }
import ../page_helpers { open_college, percentage }
import ../small_college { small_sheets }

with test_tabs

test "each bar is as tall as its credit" {
  tab = open_college()
  bars: List<(Text, F64)> = [
    (".source:nth-child(1 of .source)", 22.5),
    (".source:nth-child(2 of .source)", 13.0),
    (".stage:nth-child(1 of .stage)", 35.5),
    (".stage:nth-child(2 of .stage)", 23.5),
    (".stage:nth-child(3 of .stage)", 20.0),
    (".outcome.is-required", 15.0),
    (".outcome.is-elective", 5.0),
    (".outcome.is-surplus", 3.5),
    (".outcome.is-refused", 12.0),
  ]

  // The trunk is 58% of the picture, and stands for all 35.5 credits.
  for (bar, credits) in bars {
    height = percentage(tab, bar, "height") else panic("{bar} has no height")
    expect (height - 58.0 * credits / 35.5).abs() < 0.01
  }
}

test "the source that stands for several small ones can't be clicked" {
  lines = List.filled_by(11, at => "1,Ada,Psychology,College {at},A 1,Art,Arts,{at + 1},A")
  transcripts = file_of(:transcripts, lines)
  tab = open_college(files: Sheets { ..small_sheets, transcripts })
  expect tab.texts(css(".source button:disabled")) == ["2 others"]
}
