// The workers' folder, for tests that run on a fake disk.
import io

pub fn work() -> io.Folder { io.Folder.open_or_create("work") }
pub fn append(name: Str, text: Str) { work().open_to_write(name).add(text) }

pub fn append_unsynced(name: Str, text: Str) {
  work().open_to_write(name, durable: false).add(text)
}
