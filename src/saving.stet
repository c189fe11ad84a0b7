// When the plan is saved, and what happens if it can't be.
import io
import extra/term_ui as ui
import ./app { App }
import ./plan_file { NotOurs, PlanFile }

const save_interval = 250ms

// How saving stands. Only a save that works leads back to `saved`, and an undo doesn't.
pub type Status =
  | saved
  | due               // The plan has changed since the last save.
  | failed(io.Error)  // The last save couldn't write, as on a full disk.
  | blocked(NotOurs)  // The last save found a file that it had to leave alone.

pub fn Status.warning(self) -> Text? {
  match self {
    :saved | :due => none
    :failed(e) => "Not saved: {e.unquoted()}"
    :blocked(why) => "Not saved: {why}. q puts yours in a new file."
  }
}

pub type Saver { file: PlanFile, pub readonly status: Status }

pub fn Saver.new(take file: PlanFile) -> Saver { Saver { file, status: :saved } }

// `status` then says how it went.
pub fn Saver.try_to_save(edit self, folder: Path, app: App) {
  claim if @status is :saved { @file.is_known_to_hold(app.plan_to_save()) }

  @status = :saved
  @file.save(folder, app) catch failure {
    @status = match failure {
      NotOurs(why) => :blocked(why)
      io.Error(e) => :failed(e)
    }
  }
}

// This is called for every frame. It saves soon after a change, and tries again until that works.
pub fn Saver.autosave(edit self, folder: Path, app: App) {
  if @status is :saved and not @file.is_known_to_hold(app.plan_to_save()) { @status = :due }
  if @status is not :saved and ui.every("save", save_interval) { @try_to_save(folder, app) }
}

// Where the plan is when the program ends: in its own file, or in a new one beside that.
pub type Outcome = saved | rescued

// The last save. Fails with an io.Error if the plan is in no file.
pub fn Saver.finish(edit self, folder: Path, app: App) -> Outcome {
  @file.save(folder, app) catch NotOurs(why) {
    path = plan_file.rescue(folder, app.plan_to_save())
    io.print_error("shelf_picture: {why}. It's been left alone, and yours is in {path.display()}")
    return :rescued
  }

  :saved
}
