import test_tabs { css, open_blank_tab, open_tab }
import ./pages { open_in, open_with }
import ./pointing { path }
import ./railways { small }

with test_tabs

test "the page opens with the example" {
  tab = open_tab("/")
  expect tab.texts(css(".line-name")) == ["Valley line", "Coast line", "Forest line"]
}

test "a train is drawn at its times and distances, over a ghost of its old path" {
  tab = open_with(small)
  expect path(tab, "101") == "423,56 433,116"
  expect path(tab, "101", kind: "former") == "420,56 430,116"
  expect path(tab, "201") == "435,150 440,180 441,180 446,210"
  expect tab.count(css("[data-train='201'] .former")) == 0
  expect path(tab, "B2", kind: "former") == "510,150 515,180 516,180 521,210"
  expect tab.count(css("[data-train='B2'] .running")) == 0
}

test "the chart moves through the day, and ends after midnight" {
  set_time_limit(120s)
  tab = open_with(small)
  expect tab.texts(css(".hours")) == ["06:50 to 09:10"]
  tab.click("Zoom in")
  expect tab.texts(css(".hours")) == ["07:25 to 08:35"]
  for _ in 0..30 { tab.click("Later") }
  expect tab.texts(css(".hours")) == ["23:41 to 00:51⁺¹"]
  expect path(tab, "103") == "1435,56 1445,116"
}

test "every part of the page fits a phone" {
  set_time_limit(120s)
  tab = open_blank_tab()
  tab.resize(390, 800)
  open_in(tab, small)
  for position in 1..=5 {
    tab.click(css("[role=tab]:nth-child({position})"))
    expect not tab.overflows_horizontally(css("html"))
  }

  tab.click("Show 203")
  expect not tab.overflows_horizontally(css("aside"))
}
