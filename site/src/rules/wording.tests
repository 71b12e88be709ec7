import ./helpers { running }

fn from_usual(calls: Str) -> Text {
  difference(running("X1", "A 07:00, B 07:10, (C) 07:15, D 07:20"), running("X2", calls))
}

test "a change is put into words" {
  expect from_usual("A 07:00, B 07:10, (C) 07:15, D 07:20") == "Same stops and times"
  expect from_usual("A 07:03, B 07:13, (C) 07:18, D 07:23") == "3 min later"
  expect from_usual("A 07:00, B 07:09, (C) 07:14, D 07:18") == "Up to 2 min earlier"
  expect from_usual("A 06:59, B 07:10, (C) 07:15, D 07:24") == "From 1 min earlier to 4 min later"
  expect from_usual("A 07:00, (B) 07:10, C 07:15, D 07:21")
    == "No longer calls at B. Also calls at C. Up to 1 min later"
}

test "names are listed as in a sentence" {
  expect [listed([]), listed(["A"]), listed(["A", "B", "C"])] == ["", "A", "A, B and C"]
}
