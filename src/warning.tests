import ./samples { not_saved }

test "a narrow window gives the rescue file's name a row, and a short one drops the reason" {
  warning = not_saved("the disk is full", "power-plan-rescue-1.json")
  expect warning.rows(40, 2)
    == ["NOT SAVED: the disk is full", "Your work is in power-plan-rescue-1.json"]
  expect warning.rows(39, 3)
    == ["NOT SAVED: the disk is full", "Your work is in", "power-plan-rescue-1.json"]
  expect warning.rows(39, 2) == ["NOT SAVED. Your work is in", "power-plan-rescue-1.json"]
}
