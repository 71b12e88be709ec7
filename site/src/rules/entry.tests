import ./helpers { at }
import ./phrase { time, words }

fn leaving(was: Str, now: Str, to: Str = "Hub") -> Phrase {
  words("The ") + time(at(was)) + words(" to {to} now leaves at ") + time(at(now)) + words(".")
}

fn told(sentences: [Phrase]) -> List<Text> { gather(sentences).map(it => it.text()) }

test "a series is told where its first sentence was, up to the first time in its last" {
  sentences = [
    leaving("23:00", "23:31"), leaving("23:10", "23:11"), leaving("23:20", "23:51"),
    leaving("23:40", "24:11"),
  ]
  expect told(sentences) == [
    "The 23:00 to Hub now leaves at 23:31. The same applies every 20 minutes, up to and including the 23:40.",
    "The 23:10 to Hub now leaves at 23:11.",
  ]
}

test "one move has to fit every time, and the words have to be the same" {
  odd = each(leaving("08:00", "08:03"), leaving("08:00", "08:02", to: "Mill"))
  expect told([leaving("07:00", "07:02"), leaving("07:30", "07:32"), odd]).size == 3
}

test "a name that looks like a time isn't moved" {
  starts: List<Text> = ["07:00", "07:01", "07:02"]
  expect told(starts.map(it => leaving(it, it, to: "Gate {it}"))).size == 3
  expect told(starts.map(it => leaving(it, it, to: "Gate 12:00"))) == [
    "The 07:00 to Gate 12:00 now leaves at 07:00. The same applies every 1 minute, up to and including the 07:02.",
  ]
}
