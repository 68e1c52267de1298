// The rule for where `-o` may write, which keeps it from destroying a design.
//
// Comparing the target with the input wouldn't do, since a pipe doesn't say where its design came
// from, and other designs matter too. So the rule goes by what's in the target. Its name counts
// only to tell whether it's a standard stream.
import io
import ./fit
import ./parse { parse }

// A link to one of these has another name, and so is judged like any other file.
const standard_streams: List<Text> = [
  "/dev/stdout", "/dev/fd/1", "/proc/self/fd/1", "/dev/stderr", "/dev/fd/2", "/proc/self/fd/2",
]

// Fails if there's a file that it can't read.
pub fn may_write_to(path: Path) -> Bool {
  // A new or empty file, a device and a pipe have nothing to lose.
  stat = io.stat(path) else return true
  if stat.kind != :file or stat.size == 0 { return true }

  // Nor have an earlier drawing, an earlier report and a blank file.
  contents = io.read(path)
  if contents.starts_with("<svg") { return true }
  if contents.cut('\n').0.utf8()?.trim_suffix("\r") == fit.heading { return true }
  text = contents.utf8()
  if text?.is_blank() == true { return true }

  // Anything else may be a design, even if it has mistakes or another encoding.
  if not standard_streams.has(path.display()) { return false }

  // But a standard stream counts as a device, even if the shell has sent it to a file. It's printed
  // to and never replaced, and `>> log` has to work whatever the log holds. Printing would still
  // spoil a design, so that's refused where the file surely is one, because it reads as one.
  _ = parse(text else return true) catch _ { return true }
  false
}
