// Keeps the plan in a JSON file.
import io
import json { Json }
import ./plan { Plan, Problem, Row }

data Saved { rows: List<Row> }
Saved is Json { is_saved = true }

pub type PlanFile {
  // The plan that was last read or saved, and its file's contents, or none if it has no file yet.
  pub readonly plan: Plan,
  contents: List<u8>?,
  // Whether they came from a pipe or a device, which has nothing to look at again.
  is_piped: Bool = false,
  // A save that fails may have got as far as replacing the file.
  has_failed_save: Bool = false,
  // The contents of those saves, which this run may replace too.
  attempts: List<List<u8>> = [],
}

pub data Failure { message: Text }

pub fn encode(plan: Plan) -> Text { json.pretty(json.encode(Saved { rows: plan.rows })) + "\n" }

fn decode(contents: [u8]) -> Plan {
  Plan.of(json.decode_saved<Saved>(contents).rows) catch e {
    reason = match e {
      json.Error(error) => "{error}"
      Problem(problem) => problem.message()
    }

    fail Failure { message: "that file doesn't hold a plan: {reason}" }
  }
}

// Returns none if there's no such file.
fn read_contents(path: Path) -> List<u8>? {
  io.read(path) catch e {
    if e.reason is :missing { return none }
    fail Failure { message: "{e}" }
  }
}

// Returns none if there's no such file.
pub fn PlanFile.read(path: Path) -> PlanFile? {
  claim never uses files except [io.read, io.stat]

  contents = try read_contents(path)
  PlanFile { plan: decode(contents), contents, is_piped: is_stream(path) }
}

// If the path is out of reach, reading it will say so.
fn is_stream(path: Path) -> Bool {
  (io.stat(path) catch _ { none })?.kind is some(:pipe | :socket | :char_device)
}

pub fn PlanFile.empty() -> PlanFile { PlanFile { plan: Plan.empty(), contents: none } }

// Whether the file holds just what was last read or saved, or is still missing if there was none.
pub fn PlanFile.is_intact(self, path: Path) -> Bool {
  claim never uses files except [io.read, io.stat]
  claim if succeeds and result and not @is_piped and @contents is some(known) {
    any io.read(from, _) returned found { from == path and found == known }
  }

  // Reading a pipe could wait for ever.
  if is_stream(path) { @is_piped } else { read_contents(path) == @contents }
}

// Saves the plan unless the file still has it. It never replaces what someone else has saved since.
pub fn PlanFile.save(edit self, path: Path, plan: Plan) {
  claim never uses files except [PlanFile.is_intact, io.update]

  // A plan only counts as saved once it's been written, so a save that fails is never skipped
  // later.
  claim if fails { @has_failed_save }
  claim if succeeds {
    io.update returned _ or (plan == old @plan and not old @has_failed_save)
  }

  // Nor does it count as saved from memory, since anything may have happened to the file since.
  claim if succeeds { io.update returned _ or PlanFile.is_intact returned true }

  claim if succeeds { @plan == plan and not @has_failed_save }

  if plan == @plan and not @has_failed_save and (@is_intact(path) catch _ { false }) { return }
  contents = encode(plan).into_bytes()
  @attempts.push_unique(contents)
  @has_failed_save = true
  io.update(path, wait: 2s, f: found => {
    if found is some(current) and found != @contents and not @attempts.any(own => own == current) {
      fail Failure { message: "something else has changed the file" }
    }

    copy contents
  }) catch io.Error(error) {
    fail Failure { message: "{error}" }
  }

  self = PlanFile { plan, contents }
}
