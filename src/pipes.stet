import io

// Reading a pipe or a device uses up what's in it, and may wait for ever.
pub fn is_pipe(path: Path) -> Bool {
  io.stat(path) is some(stat) and stat.kind is not :file | :folder
}
