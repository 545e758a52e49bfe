// Keeps a plan that can't be saved in a numbered file in the current folder.
import file_details
import io
import ./plan { Plan }
import ./plan_file

// How long to wait for another copy of the program that's writing the same file.
const max_wait = 2s

// `latest` is what this run last wrote, which is all that it may replace.
pub type Rescue { latest: Written? = none }

data Written { number: Int, contents: List<u8> }

type Changed {}

pub fn Rescue.new() -> Rescue { Rescue {} }

// Returns the name of the file that now holds the plan, or none if none could be written.
pub fn Rescue.write(edit self, plan_path: Path, plan: Plan) -> Text? {
  // It removes nothing, and never writes without checking that the file isn't the plan's own.
  claim never uses files except [files.read, io.save_new, io.update]
  claim before io.save_new(target, _) { last is_plan_file(plan_path, target) returned false }
  claim before io.update(target) { last is_plan_file(plan_path, target) returned false }

  contents = plan_file.encode(plan).into_bytes()
  number = (if @latest is some(latest) and try_replace(plan_path, latest, contents) {
    latest.number
  } else {
    create(plan_path, contents)
  }) catch _ {
    return none
  }

  @latest = Written { number, contents }
  file_name(number)
}

// Returns false if something else has changed the file, or keeps this run from writing it.
fn try_replace(plan_path: Path, latest: Written, contents: [u8]) -> Bool {
  path = path_of(latest.number)
  if is_plan_file(plan_path, path) { return false }
  io.update(path, wait: max_wait, f: found => {
    if found != latest.contents { fail Changed {} }
    copy contents
  }) catch e {
    // If the disk is at fault, another name wouldn't help.
    io.Error(error) = e else return false
    if error.reason is not :full | :other { return false }
    if not holds(path, contents) { fail error }
  }

  true
}

// Writes a new file, with the lowest free number, and returns that.
fn create(plan_path: Path, contents: [u8]) -> Int {
  var number = 0
  loop {
    number += 1
    path = path_of(number)
    if is_plan_file(plan_path, path) or io.exists(path) { continue }
    io.save_new(path, contents, wait: max_wait) catch error {
      if error.reason is :exists | :busy { continue }
      if not holds(path, contents) { fail error }
    }

    return number
  }
}

// A write that fails may have got as far as the file. If that were then taken for someone else's,
// a failing disk would get a new file at every retry.
fn holds(path: Path, contents: [u8]) -> Bool { io.read(path) == contents }

// The plan's file may not exist yet, which is_same_file doesn't allow for. If it's a link to
// nothing, or is out of reach, then a name is all that there is to go by.
fn is_plan_file(plan_path: Path, path: Path) -> Bool {
  name = path.name() else panic("a rescue file has a name")
  {
    if io.stat(plan_path) is none and io.exists(plan_path) {
      return file_details.link_target(plan_path).ends_with(name.bytes)
    }

    io.is_within(plan_path, path)
  } catch _ {
    plan_path.name() == name
  }
}

fn file_name(number: Int) -> Text { "power-plan-rescue-{number}.json" }

fn path_of(number: Int) -> Path { "./{file_name(number)}" }
