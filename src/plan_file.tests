import sim
import system { FakeDisk, FakeLog }
import tasks
import /test/example { example }
import ./disk { on_disk }
import ./model { Camp, Kitchen, with_locks }
import ./samples { essential, kitchen, kitchen_with }

with Fs, Disk, FileInfo, FileControl = FakeDisk.new(), Log = FakeLog.new()

test "a plan reads back as it was" (random: Kitchen) {
  expect decode(encode(random.plan()).bytes) == random.plan()
}

test "a camp with several generators, loose items, any turns and locks reads back as it was" (
  random: Camp,
  locks: Int,
) {
  plan = with_locks(random.plan(), locks)
  expect decode(encode(plan).bytes) == plan
}

test "a file with impossible numbers or wiring is refused" {
  (good, bad) = each(
    (`"running": 1000`, `"running": -1`),
    (`"running": 1000`, `"running": 10000000`),
    (`"surge_rating": 3500`, `"surge_rating": 2999`),
    (`"outlets": 2`, `"outlets": 0`),
    (`"outlets": 4`, `"outlets": 1`),
    (`"depth": 3`, `"depth": 9`),
    (`"Radio"`, `"urn"`),
    (`"Radio"`, `"\u001b[2J"`),
    (`"turn": 0`, `"turn": 0, "color": 1`),
  )
  expect encode(kitchen()).contains(good)
  expect decode(encode(kitchen()).replace(good, bad).bytes) fails Failure { .. }
}

test "a file whose names look alike, or like nothing, is read as it is" {
  name = each("Orange  cord", "Orange\u{a0}cord", "U\u{200b}rn", "\u{200b}")
  expect decode(encode(kitchen()).replace("Radio", name).bytes).name(8) == name
}

test "of two copies that save at once, one is told, and the other's work stays" {
  Fs.files["plan.json"] = encode(kitchen()).into_bytes()
  opened = PlanFile.read("plan.json") else panic("it's there")
  names = ["Fan", "Lamp"]
  were_saved = tasks.map(names, name => {
    var file = copy opened
    file.save("plan.json", kitchen_with(name)) catch _ { return false }
    true
  })

  expect were_saved.count(was_saved => was_saved) == 1
  expect on_disk("plan.json") == kitchen_with(if were_saved[0] { "Fan" } else { "Lamp" })
}

test "however three copies' saves interleave, the file has the work of the one that succeeded" {
  is_new = each(true, false)
  if not is_new { Fs.files["plan.json"] = encode(kitchen()).into_bytes() }
  opened = PlanFile.read("plan.json") else PlanFile.empty()
  names = ["Fan", "Lamp", "Kettle"]
  simulate(only: [], () => {
    saved = tasks
      .map(names, name => {
        var file = copy opened
        file.save("plan.json", kitchen_with(name)) catch _ { return none }
        some(copy name)
      })
      .filter_map(name => name)

    expect saved.size == 1 and on_disk("plan.json") == kitchen_with(saved[0])
  })
}

test "another copy's change is kept even if it goes back to a plan that this one saved earlier" {
  var first = PlanFile.empty()
  first.save("plan.json", kitchen())
  first.save("plan.json", kitchen_with("Fan"))
  var second = PlanFile.read("plan.json") else panic("it's there")
  second.save("plan.json", kitchen())
  expect first.save("plan.json", kitchen_with("Lamp")) fails Failure { .. }
  expect on_disk("plan.json") == kitchen()
}

test "saving an unchanged plan leaves another copy's change alone, and says so" {
  Fs.files["plan.json"] = encode(kitchen()).into_bytes()
  var onlooker = PlanFile.read("plan.json") else panic("it's there")
  Fs.files["plan.json"] = encode(kitchen_with("Fan")).into_bytes()
  expect onlooker.save("plan.json", kitchen()) fails Failure { .. }
  expect on_disk("plan.json") == kitchen_with("Fan")
}

test "a save that succeeds survives a power cut" {
  var file = PlanFile.empty(), is_saved = true
  file.save("plan.json", kitchen())
  simulate(() => {
    file.save("plan.json", kitchen_with("Fan")) catch _ { is_saved = false }
  })

  Disk.restart(Sim.below(9))
  expect on_disk("plan.json") == kitchen_with("Fan")
    or (not is_saved and on_disk("plan.json") == kitchen())
}

test "a save that fails leaves a whole plan, and doesn't block the next save" {
  var file = PlanFile.empty()
  before = each(Plan.empty(), kitchen())
  file.save("plan.json", before)
  simulate(() => {
    file.save("plan.json", kitchen_with("Fan")) catch _ {}
  })

  expect (on_disk("plan.json") else Plan.empty()) == before
    or on_disk("plan.json") == kitchen_with("Fan")

  // The lead undoes the change.
  file.save("plan.json", before)
  expect (on_disk("plan.json") else Plan.empty()) == before
}

test "a crash while saving leaves the old plan or the new one" {
  Fs.files["plan.json"] = encode(kitchen()).into_bytes()
  simulate(() => sim.with_crashes(() => {
    {
      var file = PlanFile.read("plan.json") else panic("the file has gone")
      file.save("plan.json", kitchen_with("Fan"))
    } catch _ {}
  }))

  Disk.restart(Sim.below(9))
  expect on_disk("plan.json") == kitchen() or on_disk("plan.json") == kitchen_with("Fan")
}

test "the example, which was written by hand, is read" {
  plan = decode(example)
  expect plan.rows.size == 16 and plan.rows[3].item == essential("Fridge", 200, surge: 1200)
  expect plan.parent(3) == 1 and decode(encode(plan).bytes) == plan
}

test "in a plan from before there were locks, nothing is locked" {
  expect not example.contains("lock") and not decode(example).rows.any(row => row.item.is_locked())
}
