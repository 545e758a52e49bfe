// Reads plans back from a test's fake disk.
import system { FakeDisk }
import ./plan { Plan }
import ./plan_file { PlanFile }

// Returns none if there's no such file.
pub fn on_disk(path: Path) -> Plan? { PlanFile.read(path)?.plan }

// Returns the names of the items in a file, which has none if it's missing.
pub fn saved_names(path: Path) -> List<Text> {
  plan = on_disk(path) else return []
  plan.rows.map(row => row.item.name)
}

// Returns the plan that the program finds in a file with these contents.
pub fn plan_from(contents: [u8]) -> Plan {
  with Fs, Disk, FileInfo, FileControl = FakeDisk.new() {
    Fs.files["camp.json"] = copy contents
    on_disk("camp.json") else panic("it's there")
  }
}
