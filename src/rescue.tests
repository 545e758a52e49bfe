import file_details
import sim
import system { FakeDisk, FakeLog }
import tasks
import ./disk { on_disk }
import ./samples { kitchen, kitchen_with }

with Fs, Disk, FileInfo, FileControl = FakeDisk.new(), Log = FakeLog.new()

const first = "power-plan-rescue-1.json"
const second = "power-plan-rescue-2.json"

test "the lowest free number is taken, and a folder or a link to nothing isn't free" {
  io.make_folders("power-plan-rescue-1.json")
  file_details.make_symlink("nothing", "power-plan-rescue-2.json")
  Fs.files["power-plan-rescue-4.json"] = []
  var rescue = Rescue.new()
  expect rescue.write("plan.json", kitchen()) == "power-plan-rescue-3.json"
  expect not io.exists("nothing")
}

test "the plan's own file is passed over, however it's named, even before it exists" {
  io.make_folders("other")
  file_details.make_symlink("power-plan-rescue-1.json", "link.json")
  plan_path: Path = match each(0..4) {
    0 => "power-plan-rescue-1.json"
    1 => "/here/power-plan-rescue-1.json"
    2 => "other/../power-plan-rescue-1.json"
    else => "link.json"
  }

  var rescue = Rescue.new()
  expect rescue.write(plan_path, kitchen()) == second and not Fs.files.has(first)
}

test "the plan's own file is passed over even if the disk fails at any one call" {
  Fs.failing_calls = [each(0..40)]
  var rescue = Rescue.new()
  _ = rescue.write("power-plan-rescue-1.json", kitchen())
  expect not Fs.files.has(first)
}

test "a rescue file that has become the plan's own is left alone" {
  var rescue = Rescue.new()
  _ = rescue.write("plan.json", kitchen())
  file_details.make_symlink("power-plan-rescue-1.json", "plan.json")
  expect rescue.write("plan.json", kitchen_with("Fan")) == second
    and on_disk("./{first}") == kitchen()
}

test "a plan that's out of reach, or has a rescue's name in another folder, takes no number" {
  io.make_folders("other")
  Fs.denied = ["plan.json"]
  plan_path: Path = if each(true, false) { "plan.json" } else { "other/power-plan-rescue-1.json" }
  var rescue = Rescue.new()
  expect rescue.write(plan_path, kitchen()) == first
}

test "a plan that has become a link to the current folder doesn't rule out every name in it" {
  file_details.make_symlink(".", "plan.json")
  var rescue = Rescue.new()
  expect rescue.write("plan.json", kitchen()) == first
}

test "a rescue file that's been made read-only is left for the next" {
  var rescue = Rescue.new()
  _ = rescue.write("plan.json", kitchen())
  file_details.chmod("power-plan-rescue-1.json", 0o444)
  expect rescue.write("plan.json", kitchen_with("Fan")) == second
    and on_disk("./{first}") == kitchen()
}

test "copies that rescue the same plan at once each get a file of their own, and keep to it" {
  names = ["Fan", "Lamp", "Kettle"]
  simulate(only: [], () => {
    files = tasks.map(names, name => {
      var rescue = Rescue.new()
      file = rescue.write("plan.json", kitchen()) else panic("the disk works")
      expect rescue.write("plan.json", kitchen_with(name)) == file
      file
    })

    expect Fs.files.size == 3
    for at, file in files { expect on_disk("./{file}") == kitchen_with(names[at]) }
  })
}

test "a run keeps to one file, whichever call to the disk fails" {
  var rescue = Rescue.new()
  Fs.failing_calls = [each(0..100)]
  for name in ["Fan", "Lamp"] {
    if rescue.write("plan.json", kitchen_with(name)) is some(file) {
      expect Fs.files[file] == plan_file.encode(kitchen_with(name)).bytes
    }
  }

  Fs.failing_calls = []
  expect rescue.write("plan.json", kitchen()) == first and on_disk("./{first}") == kitchen()
  expect not Fs.files.has(second)
}

test "a rescue file is still named once the disk is full, but only if it's up to date" {
  var rescue = Rescue.new()
  _ = rescue.write("plan.json", kitchen())
  Fs.free_bytes = 0
  expect rescue.write("plan.json", kitchen()) == first
  expect rescue.write("plan.json", kitchen_with("Fan")) is none
    and on_disk("./{first}") == kitchen()
}

test "a crash or a failing disk leaves a rescue file with the old plan or the new one" {
  var rescue = Rescue.new()
  _ = rescue.write("plan.json", kitchen())
  simulate(() => sim.with_crashes(() => {
    var running = copy rescue
    _ = running.write("plan.json", kitchen_with("Fan"))
  }))

  Disk.restart(Sim.below(9))
  expect on_disk("./{first}") == kitchen() or on_disk("./{first}") == kitchen_with("Fan")
}
