const small = Sources {
  lines: "line,station,km\nX,A,0\nX,B,5",
  interchanges: "from,to,minutes\n",
  before: "train,line,station,arrives,departs\n1,X,A,,02:30\n1,X,B,02:40,",
  after: "train,line,station,arrives,departs\n1,X,A,,02:32\n1,X,B,02:42,",
}

test "the starting hour says which end of the day a night train is at" {
  expect small.plan().trains().map(it => it.starts()) == [1592]
  expect Sources { ..small, starting_hour: 2 }.plan().trains().map(it => it.starts()) == [152]
}

test "a mistake says which file it's in" {
  expect Sources { ..small, before: "?" }.plan() fails Unreadable { source: :before, .. }
  expect Sources { ..small, after: "?" }.plan() fails Unreadable { source: :after, .. }
  expect Sources { ..small, lines: "?" }.plan() fails Unreadable { source: :lines, .. }
  expect Sources { ..small, interchanges: "?" }.plan() fails Unreadable {
    source: :interchanges,
    ..,
  }
}
