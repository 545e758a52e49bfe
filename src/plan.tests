import ./samples { cord, generator, kitchen, optional, outline }

test "an item is plugged into the nearest row before it that's less deep" {
  plan = kitchen()
  expect plan.parent(4) == 3 and plan.parent(3) == 1 and plan.parent(5) == 0
  expect plan.parent(0) is none and plan.parent(7) is none
  expect plan.branch_end(0) == 6 and plan.branch_end(1) == 5 and plan.branch_end(9) == 10
}

test "only what's plugged in directly takes an outlet" {
  expect kitchen().plug_count(0) == 2 and kitchen().plug_count(1) == 2
  expect kitchen().plug_count(6) == 0
}

test "what's on a loose cord has no power" {
  expect kitchen().generator_of(4) == 0 and kitchen().generator_of(6) == 6
  expect kitchen().generator_of(8) is none
}

test "rows that can't be wired up are refused" {
  lamp = optional("Lamp", 60)
  fan = optional("Fan", 60)
  expect outline([(0, cord("C", 900, outlets: 1)), (1, lamp), (1, fan)]) fails :too_few_outlets("C")
  expect outline([(0, lamp), (1, fan)]) fails :too_few_outlets("Lamp")
  expect outline([(1, lamp)]) fails :too_deep("Lamp")
  expect outline([(0, cord("C", 900)), (2, lamp)]) fails :too_deep("Lamp")
  expect outline([(0, cord("C", 900)), (1, generator("G", 9, 9))]) fails :generator_plugged_in("G")
  expect outline([(0, lamp), (0, cord("lamp", 900))]) fails :name_taken("lamp")
}
