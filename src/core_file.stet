// The file that `--save` names, which gets the core for the matrix step.
import io
import unix
import ./follower { Follower }

pub type CoreFile { pub readonly path: Path }

pub data CannotSave { message: Text }

// Refuses a mistyped name, so that it doesn't come to light after days of sieving.
pub fn CoreFile.new(take path: Path) -> CoreFile {
  file = CoreFile { path }
  file.check_place() catch failure { fail file.refusal("{failure.reason}") }
  file
}

// Replaces the file all at once, with the lines that `core` would print.
pub fn CoreFile.save(self, edit follower: Follower) {
  io.save_with(@path, add => follower.each_in_core(text => add("{text}\n"))) catch failure {
    fail @refusal("{failure.reason}")
  }
}

fn CoreFile.check_place(self) {
  if io.stat(@path)?.kind == :folder { fail io.error(@path, :is_folder) }
  if @path.display().ends_with("/") { fail io.error(@path, :missing) }

  // The limits don't list the file's folder, but allow this.
  if FileInfo.open_parent(@path, :read) is :failed(reason) { fail io.error(@path, reason) }
}

fn CoreFile.refusal(self, reason: Str) -> CannotSave {
  CannotSave { message: "can't save {@path.display()}: {reason}" }
}
