// The file that `--save` names, which gets the core for the matrix step.
import file_details
import io
import unix
import ./follower { Follower, is_hidden }

pub type CoreFile {
  pub readonly path: Path,
  pub readonly folder: Path,  // the workers'
}

pub data CannotSave {
  message: Text,
  may_be_sync: Bool = false,  // the disk failed at the end, in a sync or the last buffered write
}

// Refuses a mistyped name, so that it doesn't come to light after days of sieving.
pub fn CoreFile.new(take path: Path, take folder: Path, poly: Path? = none) -> CoreFile {
  file = CoreFile { path, folder }
  file.check_place()
  if poly is some(job) and io.is_same_file(file.path, job) {
    fail file.refusal("it has the polynomials")
  }

  file
}

// Replaces the file all at once, with the lines that `core` would print.
pub fn CoreFile.save(self, edit follower: Follower) {
  claim if succeeds { io.save_with returned _ }

  // The lines are the whole core, in order.
  claim if succeeds { add_line.calls.size == (old follower).core_texts().size }
  claim before add_line(text, _) { (old follower).core_texts().get(add_line.calls.size) == text }

  @check_place()  // A link may have changed since the start.
  var has_every_line = false
  io.save_with(@path, add => {
    follower.each_in_core(text => add_line(text, add))
    has_every_line = true
  }) catch failure {
    may_be_sync = has_every_line and failure.reason is :full | :other
    fail CannotSave { ..@refusal("{failure.reason}"), may_be_sync }
  }
}

fn add_line(text: Str, add: fn([u8]) fails io.Error) { add("{text}\n") }

// Among the workers' files the core could replace one of them, or the stop file. It would also
// count as a copy, and so keep withdrawn relations alive.
fn CoreFile.check_place(self) {
  place = @place_in_folder() catch failure { fail @refusal("{failure.reason}") }
  if place is some(name) and not is_hidden(name) {
    fail @refusal("it would count as a worker's file in {@folder.display()}")
  }
}

// Returns none if a save would land outside the workers' folder. Fails if it has nowhere to land.
fn CoreFile.place_in_folder(self) -> Text? {
  if io.stat(@path)?.kind == :folder { fail io.error(@path, :is_folder) }
  if @path.display().ends_with("/") { fail io.error(@path, :missing) }

  // A save follows even a broken link. The limits don't list the file's folder, but allow this.
  target = file_details.resolve_link(@path)
  parent = match FileInfo.open_parent(target, :read) {
    :ok(opened) => opened
    :failed(reason) => fail io.error(@path, reason)
  }

  if not io.is_within(target, @folder) { return none }
  name = target.name() else fail io.error(@path, :is_folder)
  match FileInfo.real_path_of(parent) {
    :ok(above) => copy "{above}/{name}".trim_prefix(io.real_path(@folder))
    :failed(reason) => fail io.error(@path, reason)
  }
}

fn CoreFile.refusal(self, reason: Str) -> CannotSave {
  CannotSave { message: "can't save {@path.display()}: {reason}" }
}
