import ../wording { notice_name }
import ./marks { Limits, mark }
import ./walks { timed }

test "each spell is one event with its own lines, around a leap or a silence and right after another" {
  track = timed([
    (0, 0.0), (12, 0.0), (13, 30.0), (14, 0.0), (24, 0.0), (25, 9.0), (37, 9.0), (49, 9.0),
    (50, 9.0), (100, 9.0), (112, 9.0), (124, 9.0),
  ])
  events = events_of(mark(track, Limits {}))
  expect events.map(it => "{notice_name(it.notice)} {it.first_line}-{it.last_line}")
    == ["Stillness 1-5", "Fast step 6-6", "Stillness 6-12", "Long silence 10-10"]
  expect events.map(it => it.position) == [0, 5, 5, 9]
}
