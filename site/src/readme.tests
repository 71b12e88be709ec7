// Follows the example in README.md, with its files and its notice read from there.
import test_tabs { css, open_tab, role }
import ./pages { download }
import ./rules/sources { Source }

with test_tabs

const readme: [u8] = embed "../../README.md"

// Each fenced block in this language, without the indent of the list that it's in.
fn blocks(language: Str) -> List<Text> {
  parts = readme.utf8_lossy().replace("\n   ", "\n").split_text("```").list()
  parts.filter_map(part => part.strip_prefix("{language}\n").map(it => Text(it)))
}

test "README.md's example runs as shown" {
  set_time_limit(120s)
  tab = open_tab("/")
  tab.click("Load timetables")
  tab.type("Heading for notices", "From Monday")
  files = blocks("csv")
  expect files.size == Source.all.size
  for at, source in Source.all {
    tab.click(role(:tab, source.label))
    tab.type("{source.label} as CSV", files[at])
  }

  tab.click("Load")
  tab.click("Transfers 1 broken")
  expect tab.has_text(css("table[aria-label='Transfers']"), "Broken")
  tab.click("Protect 07:15 from Ash → 07:17 to Bay")
  expect tab.is_visible("07:15 from Ash → 07:17 to Bay is 2 min short of the 4 min transfer.")
  tab.click("Move 101 by −2 min")
  expect tab.count(css(".flags li")) == 0
  file = download(tab, :text)
  expect file.name == "notices.txt"
  expect [file.text()] == blocks("text")
}
