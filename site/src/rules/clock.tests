test "times are read as timetables write them" {
  expect read_time("7:05") == 425
  expect read_time(" 07:05:00 ") == 425
  expect read_time("24:25") == 1465
}

test "anything else isn't a time" {
  for text in ["", "7", "7:5", "07:60", "48:00", "-1:00", "07:05:30", "7.05", ":05", "aa:bb"] {
    expect read_time(text) is none
  }
}

test "a written time reads back" (time: Minute) { expect read_time(running(time)) == time }

test "the small hours belong to the end of the day" {
  expect on_service_day(25, 180) == 1465
  expect on_service_day(179, 180) == 1619
  expect on_service_day(180, 180) == 180
  expect on_service_day(1650, 180) == 1650
}

test "a train runs on through midnight, and through the start of the next day" {
  expect following(1435, 4) == 1444
  expect following(1610, 200) == 1640
}

test "a time that steps back isn't taken for tomorrow's" {
  expect following(600, 598) is none
  expect following(1450, 1439) is none
}

test "times are shown by the clock" {
  expect [marked(1439), marked(1440), face(1465)] == ["23:59", "00:00⁺¹", "00:25"]
  expect [signed(3), signed(0), signed(-2)] == ["+3 min", "0 min", "−2 min"]
}
