// Keeps --out from overwriting an account. That takes two checks, as each covers files that the
// other doesn't:
// - `spare_input` protects the account that's being read, whatever is in it. It may have only
//   sightings, or not be text at all.
// - `save` protects any file that looks like an account, though it isn't being read. The user may
//   have forgotten the FILE, or piped in a converted copy.
import io
import ./account

pub type Output = poster | story | account

pub table Refusal | message: Str {
  is_input        | "--out would overwrite the account"
  is_account      | "--out is an account, so it was left as it is"
}

// `bytes` were read from `input`, which is none for standard input.
pub fn spare_input(out: Path?, kind: Output, input: Path?, bytes: [u8]) {
  target = out else return
  is_at_risk = match input {
    some(file) => io.is_same_file(file, target)

    // A pipe doesn't say which file it came from, so any file with the same bytes may be the
    // account. Saving the account there would change nothing.
    none => kind is not :account and holds_bytes(target, bytes)
  }

  if is_at_risk { fail Refusal.is_input }
}

fn holds_bytes(path: Path, bytes: [u8]) -> Bool {
  io.stat(path) is some(stat)
    and stat.kind is :file
    and stat.size == bytes.size
    and not bytes.is_empty()
    and io.read(path) == bytes
}

// Prints the output if there's no `out`.
pub fn save(out: Path?, kind: Output, output: Str) {
  // A poster or a story is only saved to a file that was just found not to be an account.
  claim before io.save_or_print(target, _) {
    if kind is not :account and target is some(path) { last holds_account(path) returned false }
  }

  if kind is not :account and out is some(path) and holds_account(path) { fail Refusal.is_account }
  io.save_or_print(out, add => add(output))
}

// Only a regular file is read, since reading a pipe or a terminal would wait on it.
fn holds_account(path: Path) -> Bool {
  io.stat(path)?.kind == :file and resembles_account(io.read(path))
}

// Whether these bytes are meant as an account, whatever mistakes they have: they're text, with a
// line that begins as a door's or a floor's does.
fn resembles_account(bytes: [u8]) -> Bool {
  // Text in an older encoding, such as Latin-1, isn't UTF-8 either, but it has no zero byte.
  if bytes.has(0) and bytes.utf8() is none { return false }

  // What can't be decoded may be that encoding's own kind of space. In Shift JIS and Big5, the
  // second byte of that reads as @.
  text = bytes.utf8_lossy().replace("\u{fffd}@", " ").replace("\u{fffd}", " ")
  account.lines_of(text).any(line => {
    (heading, _) = account.read_heading(line) catch _ { return false }
    heading is :door | :floor(_)
  })
}
