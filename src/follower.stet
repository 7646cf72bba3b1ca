// Keeps a pool in step with the files in a folder. It looks at every file each time, and doesn't
// depend on being told what has changed.
import file_details
import io
import system { FileTime }
import ./complaints
import ./flaws { Flaw }
import ./links { Links }
import ./polynomials { Polynomials }
import ./pool { Counts, FileId, Pool }
import ./relations
import ./stop_file
import ./tail { Tail }

const max_logged_rejections = 3  // for each file

// A sweep can miss a file that's moved meanwhile. To be missed by all of these, a file has to be
// moved during each. There's a limit so that busy workers can't keep a look from ending.
const max_sweeps = 3

// How hard to look for an edit in the middle of a file that has grown too. Finding one means
// reading the whole file again. Any other change is always looked for.
pub type Audit = no_files | changed_files | all_files

// A program can put back a file's modification time, as `cp -p` does, but not its change time.
data Version { size: Int, modified: FileTime, changed: FileTime }

type Followed {
  name: Text = "",  // where it was last found, and so where it's synced
  tail: Tail,
  version: Version? = none,
  needs_audit: Bool = false,
  rejected_lines: Int = 0,
}

// What a file's version shows, since a look last came to it.
type Change =
  | settled
  | unsettled  // no change, but no audit has settled the one before
  | grown
  | altered  // it has changed, but has nothing new at its end

// How to make sure that a file still begins with what has been read.
type Check =
  | nothing
  | last_bytes
  | every_byte
  | audit  // every byte, and that settles a file that hasn't changed

// A file is audited once in a look, however often the look comes to it. A new name may be a
// rename, or a new file that got an old one's inode, and only reading it again tells which.
table check_for(asked: Audit, is_repeat: Bool, has_new_name: Bool, change: Change) -> Check {
  :all_files     | false | _    | _                                => :audit
  :changed_files | false | _    | :unsettled or :grown or :altered => :audit
  _              | _     | true | _                                => :every_byte
  _              | _     | _    | :altered                         => :every_byte
  _              | _     | _    | :grown                           => :last_bytes
  _              | _     | _    | :settled or :unsettled           => :nothing
}

pub data Status { counts: Counts, files: Int, rejected_lines: Int }

pub fn Status.summary(self) -> Text {
  "files={@files} rejected={@rejected_lines} relations={@counts.relations}"
    + " core={@counts.core_relations} primes={@counts.core_primes} excess={@counts.excess()}"
}

pub type Follower {
  pub readonly job: Polynomials?,
  pool: Pool,
  files: Map<FileId, Followed> = Map(),
  links: Links = Links.new(),
  pub readonly problems: Set<Text> = Set(),  // what couldn't be read at the last look
}
  // No relation is left behind by a file that's no longer followed.
  claim every id: FileId {
    every text: Text {
      if @pool.has(id, text) { @files.has(id) }
    }
  }

  // No file has a relation that's false, or another job's.
  claim are_true_of(@job, @pool)

spec fn are_true_of(job: Polynomials?, pool: Pool) -> Bool {
  every id: FileId {
    every text: Text {
      if job is some(known) and pool.has(id, text) { relations.is_true_of(known, text) }
    }
  }
}

// Says that the file still has each relation that it had, unless some file was found rewritten.
spec fn has_kept_relations(id: FileId, before: Pool, after: Pool) -> Bool {
  Followed.was_rewritten returned true or every text: Text {
    if before.has(id, text) { after.has(id, text) }
  }
}

pub spec fn Follower.has_counts(self, counts: Counts) -> Bool { @pool.has_counts(counts) }
pub spec fn Follower.core_texts(self) -> [Text] { @pool.core_texts() }

pub fn Follower.new(take job: Polynomials? = none) -> Follower {
  Follower { job, pool: Pool.new() }
}

// Reads what's new, and withdraws each file that has gone or can't be read.
pub fn Follower.catch_up(edit self, folder: io.Folder, audit: Audit) -> Status {
  claim if succeeds { @has_counts(result.counts) } else { io.Folder.list_names failed _ }

  // The files that count are just those that this look could read.
  claim if succeeds {
    every id: FileId { @files.has(id) == Follower.follow returned id }
  }

  // And they keep their relations, unless one was rewritten.
  claim if succeeds {
    every id, _ in @files { has_kept_relations(id, old @pool, @pool) }
  }

  @links.begin_look()
  var found = Set<FileId>(), problems = Set<Text>()
  for _ in 0..max_sweeps {
    invariant every id: FileId { found.has(id) == Follower.follow returned id }
    invariant every id in found { @files.has(id) }
    invariant every id: FileId { has_kept_relations(id, old @pool, @pool) }

    had_every_name = @sweep(folder, audit, edit found, edit problems)
    if had_every_name and @files.all((id, _) => found.has(id)) { break }
  }

  @withdraw_all_but(found)
  for problem in problems.difference(@problems) { complaints.log(problem, lead: "not counting ") }

  @problems = problems
  @status()
}

// For a caller that only asks once. A first look is slow, and can't tell that it has missed a file,
// since it doesn't know of any. So a second has the last word.
pub fn Follower.survey(edit self, folder: io.Folder) -> Status {
  claim if succeeds { @has_counts(result.counts) }

  _ = @catch_up(folder, :no_files)
  @catch_up(folder, :no_files)
}

// Follows each file that it comes to. Returns false if a name was gone by the time it got there.
fn Follower.sweep(
  edit self,
  folder: io.Folder,
  audit: Audit,
  edit found: Set<FileId>,
  edit problems: Set<Text>,
) -> Bool {
  claim if fails { io.Folder.list_names failed _ }
  claim every id: FileId {
    found.has(id) == ((old found).has(id) or Follower.follow returned id)
  }

  claim every id in found { @files.has(id) or (old found).has(id) }
  claim every id, _ in old @files { @files.has(id) }
  claim every id: FileId { has_kept_relations(id, old @pool, @pool) }

  // `walk` would give up on a whole folder if it couldn't look up one entry.
  var names = folder.list_names(), next = 0, had_every_name = true
  while next < names.size {
    invariant every id: FileId {
      found.has(id) == ((old found).has(id) or Follower.follow returned id)
    }

    invariant every id in found { @files.has(id) or (old found).has(id) }
    invariant every id, _ in old @files { @files.has(id) }
    invariant every id: FileId { has_kept_relations(id, old @pool, @pool) }

    name = names[next]
    next += 1
    if is_ignored(name) { continue }

    {
      if folder.stat(name)?.kind == :folder {
        names.append(folder.list_names(name).map(inner => "{name}/{inner}"))
      } else {
        id = @follow(folder, name, audit, found)
        _ = found.add(id)
      }
    } catch failure {
      // A folder may have taken a file's name meanwhile, or the other way round.
      if failure.reason is :missing | :is_folder | :not_folder {
        had_every_name = false
      } else {
        problems.add(failure.unquoted())
      }
    }
  }

  had_every_name
}

// Makes the files that count durable. Syncing the whole tree would fail on any that we can't open.
pub fn Follower.sync(self, folder: io.Folder) {
  claim if succeeds { io.Folder.sync_all returned _ } else { io.Folder.sync_all failed _ }

  // No file is left out, whatever state it's in.
  claim before io.Folder.sync_all(_, paths) {
    every _, followed in @files { paths.has(followed.name) }
  }

  var paths = Set<Text>()
  for _, followed in @files { paths.extend(paths_down_to(followed.name)) }
  folder.sync_all(paths.keys())
}

// For a/b these are "", a and a/b. A file's name is only durable once its folders are.
fn paths_down_to(name: Str) -> List<Text> {
  claim result.has(name)

  steps = name.split('/').list()
  List.filled_by(steps.size + 1, depth => steps[..depth].join("/"))
}

pub fn Follower.each_in_core<E>(edit self, handle: fn(Str) fails E) { @pool.each_in_core(handle) }

fn Follower.withdraw_all_but(edit self, found: Set<FileId>) {
  claim every id: FileId { @files.has(id) == ((old @files).has(id) and found.has(id)) }
  claim every id: FileId {
    every text: Text {
      @pool.has(id, text) == ((old @pool).has(id, text) and found.has(id))
    }
  }

  ids = @files.keys()
  for at, id in ids {
    invariant every other: FileId {
      @files.has(other)
        == ((old @files).has(other) and (found.has(other) or not ids[..at].has(other)))
    }

    invariant every other: FileId {
      every text: Text {
        @pool.has(other, text) == ((old @pool).has(other, text) and @files.has(other))
      }
    }

    if not found.has(id) {
      @pool.withdraw(id)
      @files.swap_remove(id)
    }
  }
}

fn Follower.status(edit self) -> Status {
  claim @has_counts(result.counts) and identical(@files, old @files)
  claim every id: FileId {
    every text: Text { @pool.has(id, text) == (old @pool).has(id, text) }
  }

  var rejected_lines = 0
  for _, followed in @files { rejected_lines += followed.rejected_lines }
  Status { counts: @pool.counts(), files: @files.size, rejected_lines }
}

// Hidden names are left alone, since rsync and editors use them for files that aren't ready.
fn is_ignored(name: Str) -> Bool { name == stop_file.name or is_hidden(name) }
pub fn is_hidden(name: Str) -> Bool { name.starts_with(".") or name.contains("/.") }

// No file is held open between looks, so there can be more of them than descriptors. A new file
// that gets an old one's inode then looks like a rewrite, and is handled as one.
fn Follower.follow(
  edit self,
  folder: io.Folder,
  name: Str,
  audit: Audit,
  found: Set<FileId>,
) -> FileId {
  claim if succeeds { @files.has(result) }
  claim every id, _ in old @files { @files.has(id) }
  claim if succeeds { is_being_read(result) }

  // The file will be synced by the name that it has now.
  claim if succeeds { @files[result].name == name }
  claim before io.Folder.open(_, path) { path == name }

  // Only this file's relations can change, and it only loses some if it was rewritten.
  claim every id: FileId {
    every text: Text {
      @pool.has(id, text) == (old @pool).has(id, text)
        or is_being_read(id) and (@pool.has(id, text) or Followed.was_rewritten returned true)
    }
  }

  file = folder.open(name)
  metadata = file_details.metadata_of(file)
  id = FileId { device: metadata.device, inode: metadata.inode }
  version = Version { size: metadata.size, modified: metadata.modified, changed: metadata.changed }

  edit followed = @files.get_or_insert(id, Followed { tail: Tail.new() })
  is_repeat = found.has(id)
  has_new_name = @links.visit(id, name, latest: followed.name, is_repeat)
  check = check_for(audit, is_repeat, has_new_name, followed.change_to(version))
  if followed.was_rewritten(file, check) {
    @pool.withdraw(id)
    followed = Followed { tail: Tail.new() }
  }

  // An audit only settles a file that has stopped changing, since one more write within the same
  // tick of the disk's clock would leave the version as it is.
  followed.needs_audit = followed.version != version or followed.needs_audit and check is not :audit
  followed.version = version
  followed.name = name

  followed.read_new_lines(file, version.size, @job, id, edit @pool)
  id
}

spec fn is_being_read(id: FileId) -> Bool {
  last file_details.metadata_of returned metadata
    and id.device == metadata.device
    and id.inode == metadata.inode
}

fn Followed.read_new_lines(
  edit self,
  file: io.File,
  size: Int,
  job: Polynomials?,
  id: FileId,
  edit pool: Pool,
) {
  claim every other: FileId {
    every text: Text {
      pool.has(other, text) == (old pool).has(other, text) or other == id and pool.has(id, text)
    }
  }

  claim if are_true_of(job, old pool) { are_true_of(job, pool) }

  @tail.read_to(file, size, job, (number, take line) => match take line {
    :blank => {}
    :accepted(relation) => pool.add(id, relation)
    :rejected(flaw) => {
      @rejected_lines += 1
      log_rejection(file.name, number, flaw, @rejected_lines)
    }
  })
}

fn Followed.change_to(self, version: Version) -> Change {
  if @version == version {
    return if @needs_audit { :unsettled } else { :settled }
  }

  if version.size > @tail.offset { :grown } else { :altered }
}

fn Followed.was_rewritten(self, file: io.File, check: Check) -> Bool {
  match check {
    :nothing => false
    :last_bytes => not @tail.ends_as_it_did(file)
    :every_byte | :audit => not @tail.is_intact(file)
  }
}

fn log_rejection(name: Str, line_number: Int, flaw: Flaw, count: Int) {
  if count <= max_logged_rejections {
    Log.line("enough: {name}, line {line_number}: {flaw.message}")
  } else if count == max_logged_rejections + 1 {
    Log.line("enough: {name} has more bad lines, which are only counted")
  }
}
