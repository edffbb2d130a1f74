// The secretary's private folder, where the register is kept.
import bytes
import file_details
import io
import ./competition { Mistake }
import ./copies
import ./register { Register }

// While an Office is open, no other run can use the register or change the judges' folders.
pub type Office { folder: Path, lock: io.Lock, saved: List<u8> = [] }

pub const register_file = "secretary/register"

// A constant counts as data in a path, where it can have no slash and its links are confined. So
// this can't be built from `register_file`.
fn register_path(folder: Path) -> Path { "{folder}/secretary/register" }

expect register_path("c").display() == "c/{register_file}"

pub fn Office.open(folder: Path) -> Office {
  // This fails if the competition's own folder is missing, and doesn't make it.
  if not io.exists("{folder}/secretary") {
    file_details.make_folder("{folder}/secretary", 0o700) catch io.Error { reason: :exists, .. } {}
  }

  Office { folder, lock: io.lock("{folder}/secretary/lock") }
}

pub fn Office.load(edit self) -> Register {
  claim before Register.new() { last copies.any_exist returned false }

  @saved = io.read(register_path(@folder)) catch io.Error { reason: :missing, .. } {
    // Starting afresh would give every poem a new number.
    if copies.any_exist(io.Folder.open_to_read(@folder)) {
      fail Mistake { file: register_file, problem: "it's missing, but the judges have copies" }
    }

    return Register()
  }

  bytes.try_decode<Register>(@saved)
    else fail Mistake { file: register_file, problem: "it's damaged" }
}

// The register survives a power failure once this returns.
pub fn Office.save(edit self, register: Register) {
  claim if succeeds {
    @saved == bytes.encode(register)
      and (@saved == old @saved or any io.save_private(_, written) returned _ { written == @saved })
  }

  encoded = bytes.encode(register)
  if encoded != @saved { io.save_private(register_path(@folder), encoded) }
  @saved = encoded
  @sync()
}

// An earlier run may have been killed between writing the register and syncing it. So this is
// needed even if nothing has changed, before the secretary is told what the register says.
pub fn Office.sync(self) {
  io.sync("{@folder}/secretary")
  io.sync(@folder)
}

fn report_path(folder: Path) -> Path { "{folder}/secretary/report.txt" }

pub fn has_report(folder: Path) -> Bool { io.exists(report_path(folder)) }

// Returns no bytes if there's none.
pub fn Office.read_report(self) -> List<u8> {
  io.read(report_path(@folder)) catch io.Error { reason: :missing, .. } { [] }
}

pub fn Office.save_report(self, report: Str) {
  if @read_report() != report.bytes { io.save_private(report_path(@folder), report) }
}

// An empty file says that a judge's booklet was removed. Unlike the register, that can be saved on
// a full disk, which doesn't hold up a removal.
const reminder_ending = ".booklet-removed"

// Returns the judges whose booklets have been removed, and not written again.
pub fn Office.reminders(self) -> List<Text> {
  io.list_names("{@folder}/secretary")
    .filter_map(name => copy try name.strip_suffix(reminder_ending))
}

// Returns whether it's new.
pub fn Office.add_reminder(self, judge: Str) -> Bool {
  is_new = not io.exists(@reminder_path(judge))
  io.save_private(@reminder_path(judge), [])
  is_new
}

pub fn Office.drop_reminder(self, judge: Str) { io.remove(@reminder_path(judge)) }

fn Office.reminder_path(self, judge: Str) -> Path { "{@folder}/secretary/{judge}{reminder_ending}" }
