// The plan on the disk: locking its folder, reading it, replacing it, and writing a copy beside it.
import file_changes { Snapshot }
import io
import ./app { App }
import ./failure { Failure }
import ./pipes { is_pipe }
import ./plan { Plan }

// What the program knows of plan.json, so that it can tell its own plan from somebody else's.
pub type PlanFile {
  // The plan that the program last read from the file, or wrote to it.
  pub readonly saved: Plan?,
  // The plan of a later save that failed, which may have replaced the file all the same.
  unconfirmed: Plan? = none,
}

// Why the plan's file has to be left alone.
pub type NotOurs = replaced | unreadable(io.Error)

pub NotOurs is Shown {
  fn text(self) -> Text {
    match self {
      :replaced => "the saved plan has been replaced"
      :unreadable(e) => "the saved plan can't be read: {e.unquoted()}"
    }
  }
}

fn plan_path(folder: Path) -> Path { "{folder}/plan.json" }

// Two copies of the program would overwrite each other's changes.
pub fn lock(folder: Path) -> io.Lock {
  {
    io.make_folders(folder)
    io.lock("{folder}/", 0s)
  } catch e {
    if e.reason is :busy {
      fail Failure { message: "that plan is already open in another window" }
    }

    fail Failure { message: "can't use the folder: {e}" }
  }
}

pub fn PlanFile.load(folder: Path) -> PlanFile {
  bytes = io.read(plan_path(folder)) catch e {
    if e.reason is :missing { return PlanFile { saved: none } }
    fail Failure { message: "can't read the plan: {e}" }
  }

  saved = Plan.from_json(bytes) catch e { fail Failure { message: "the plan is damaged: {e}" } }
  PlanFile { saved }
}

// This goes by the last read or write, and doesn't look at the disk.
pub fn PlanFile.is_known_to_hold(self, plan: Plan) -> Bool {
  @unconfirmed is none and @saved == plan
}

fn plan_from(bytes: [u8]) -> Plan? {
  Plan.from_json(bytes) catch _ { none }
}

fn look_at_plan(folder: Path) -> Snapshot {
  if is_pipe(plan_path(folder)) { fail io.error(plan_path(folder), :not_file) }
  file_changes.snapshot(plan_path(folder))
}

// Fails with NotOurs if anything else has taken the saved plan's place, and with an io.Error if
// the write fails.
pub fn PlanFile.save(edit self, folder: Path, app: App) {
  // Only the plan on the screen is written, or the one that was opened while a refit is waiting.
  claim before Snapshot.replace_if_unchanged(_, path, bytes, _) {
    wanted = app.plan_to_save()
    path == plan_path(folder)
      and bytes == wanted.to_json().bytes
      and (app.waiting_refit is none or wanted == app.opened.value)
  }

  // It only ever replaces a plan that the program itself last read or wrote. And a file that
  // already holds the right plan is left alone.
  claim before Snapshot.replace_if_unchanged(seen, _, _, _) {
    if seen.bytes is some(bytes) {
      plan_from(bytes) is some(found)
        and (found == old @saved or found == old @unconfirmed)
        and (found != app.plan_to_save() or old @unconfirmed is not none)
    }
  }

  claim never uses files except [files.read, io.make_folders, Snapshot.replace_if_unchanged]

  // A plan counts as saved only once the disk has it, and only until another write is tried.
  claim if Snapshot.replace_if_unchanged never called {
    @saved == old @saved and @unconfirmed == old @unconfirmed
  }

  claim if Snapshot.replace_if_unchanged called and @unconfirmed is none {
    @saved is some(known)
      and last Snapshot.replace_if_unchanged(_, _, bytes, _) returned _
      and bytes == known.to_json().bytes
  }

  claim if succeeds { @saved == app.plan_to_save() and @unconfirmed is none }

  current = app.plan_to_save()
  seen = look_at_plan(folder) catch e { fail NotOurs.unreadable(e) }
  if seen.bytes is some(bytes) {
    found = plan_from(bytes) else fail NotOurs.replaced
    if found != @saved and found != @unconfirmed { fail NotOurs.replaced }
    if @is_known_to_hold(current) { return }
    @saved = found
  } else {
    io.make_folders(folder)
  }

  @unconfirmed = current
  seen.replace_if_unchanged(plan_path(folder), current.to_json()) catch e {
    if e.reason is :changed { fail NotOurs.replaced }
    fail e
  }

  (@saved, @unconfirmed) = (current, none)
}

// Puts the plan in a new file beside the saved one, and returns its path.
pub fn rescue(folder: Path, plan: Plan) -> Path {
  // It overwrites nothing, and the file that it names has the plan.
  claim never uses files except [io.save_new]
  claim if succeeds {
    last io.save_new(path, bytes, _) returned _ and path == result and bytes == plan.to_json().bytes
  }

  var number = 1
  loop {
    path: Path = "{folder}/rescued-{number}.json"
    io.save_new(path, plan.to_json()) catch io.Error { reason: :exists, .. } {
      number += 1
      continue
    }

    return path
  }
}
