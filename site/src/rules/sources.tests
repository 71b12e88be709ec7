const small = Sources {
  lines: "line,station,km\nX,A,0\nX,B,5",
  interchanges: "from,to,minutes\n",
  before: "train,line,station,arrives,departs\n1,X,A,,02:30\n1,X,B,02:40,",
  after: "train,line,station,arrives,departs\n1,X,A,,02:32\n1,X,B,02:42,",
}

test "the starting hour says which end of the day a night train is at" {
  expect small.plan().trains().map(it => it.starts()) == [1592]
  expect Sources { ..small, starting_hour: 2 }.plan().trains().map(it => it.starts()) == [152]
}

test "a mistake says which file it's in" {
  for source in Source.all {
    var sources = small
    sources.text(source) = "nonsense"
    _ = sources.plan() catch e {
      expect e.source == source
      continue
    }

    panic("the file was read")
  }
}
