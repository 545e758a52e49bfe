// Keeps the plan in a JSON file.
import io
import json { Json }
import ./plan { Plan, Problem, Row }

data Saved { rows: List<Row> }
Saved is Json { is_saved = true }

pub type PlanFile {
  // The plan that was last read or saved.
  pub readonly plan: Plan,
  // A save that fails may have got as far as replacing the file.
  has_failed_save: Bool = false,
  // The contents that this run may replace, which include those of its failed saves.
  own_contents: List<List<u8>>,
}

pub data Failure { message: Text }

pub fn encode(plan: Plan) -> Text { json.pretty(json.encode(Saved { rows: plan.rows })) + "\n" }

fn decode(contents: [u8]) -> Plan {
  Plan.of(json.decode_saved<Saved>(contents).rows) catch e {
    reason = match e {
      json.Error(error) => "{error}"
      Problem(problem) => problem.message()
    }

    fail Failure { message: "that file doesn't hold a plan: {reason}" }
  }
}

// Returns none if there's no such file.
pub fn PlanFile.read(path: Path) -> PlanFile? {
  claim never uses files except [io.read]

  contents = io.read(path) catch e {
    if e.reason is :missing { return none }
    fail Failure { message: "{e}" }
  }

  PlanFile { plan: decode(contents), own_contents: [contents] }
}

pub fn PlanFile.empty() -> PlanFile { PlanFile { plan: Plan.empty(), own_contents: [] } }

// Saves the plan if it has changed. It never replaces what someone else has saved since.
pub fn PlanFile.save(edit self, path: Path, plan: Plan) {
  claim never uses files except [io.update]

  // A plan only counts as saved once it's been written, so a save that fails is never skipped
  // later.
  claim if fails { @has_failed_save }
  claim if succeeds {
    io.update returned _ or (plan == old @plan and not old @has_failed_save)
  }

  // Nor does it count as saved from memory, since anything may have happened to the file since.
  claim if succeeds { io.update returned _ or io.read called }

  claim if succeeds { @plan == plan and not @has_failed_save }

  if plan == @plan and not @has_failed_save { return }
  contents = encode(plan).into_bytes()
  @own_contents.push_unique(contents)
  @has_failed_save = true
  io.update(path, wait: 2s, f: found => {
    if found is some(current) and not @own_contents.any(own => own == current) {
      fail Failure { message: "something else has changed the file" }
    }

    copy contents
  }) catch io.Error(error) {
    fail Failure { message: "{error}" }
  }

  self = PlanFile { plan, own_contents: [contents] }
}
