// Tells a hard link that a file already had from a name that's new to it. Otherwise a file with two
// names would seem to be renamed, and would be read again, twice in every look.
import ./pool { FileId }

// Most files have one name, and aren't listed here, so that they cost nothing.
pub type Links { this_look: Map<Text, FileId> = Map(), last_look: Map<Text, FileId> = Map() }

pub fn Links.new() -> Links { Links {} }

pub fn Links.begin_look(edit self) { @last_look = replace(edit @this_look, Map()) }

// Records that a look has come to a file at `name`. Returns true if that name is new to the file,
// which was last found at `latest`, either in this look if `is_repeat`, or else in the one before.
pub fn Links.visit(edit self, id: FileId, name: Str, latest: Str, is_repeat: Bool) -> Bool {
  if name == latest { return false }

  // A second name within one look is the first sign that a file has several, so both are listed
  // then. A first name that differs from the last look's may only mean that the file was renamed.
  if is_repeat {
    @this_look[latest] = id
    @this_look[name] = id
  }

  @last_look.get(name) != id
}
