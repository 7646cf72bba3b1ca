// Tells the user what has gone wrong.
import system

// `reason` may have a file's name in it, so it's escaped, but it isn't quoted as data would be.
pub fn log(reason: Str, lead: LogLine = "") {
  Log.line("enough: {lead}{system.unquoted_line(reason)}")
}
