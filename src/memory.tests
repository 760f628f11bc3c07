// README.md gives these two numbers.
expect (most_rows_in_short_measure, most_rows_in_short_step) == (25, 75)

test "a short MEASURE or STEP fits in what its connection holds back, even with wide rows" {
  far = "-1000.0,-1000.0"
  marks = "allowance=1000.0,1000.0,1000.0 obstacle=yes"
  measured = "tie=19999 at={far} bump={far} moved={far} plunges=1000 target={far} {marks}\n"
  expect "OK 25\n".size + most_rows_in_short_measure * measured.size <= most_held_back

  progress = "OK 75 job=1000000 machine=working next=19999 last=19999 pass=1000 passes=1000\n"
  stepped = "tie=19999 move={far} tools=plunged\n"
  expect progress.size + most_rows_in_short_step * stepped.size <= most_held_back
}
