// Opens and reads a run's input files, which another program may be replacing or rewriting.

import io
import ./capture
import ./failures { Failure, bad_line, damaged_clip }
import ./request { Clip, Mention }

const tries_to_open = 10

// The path of something that a run reads. Only a clip that's from a sheet has a mention.
pub data Input { path: Path, mention: Mention? = none }

// `stat` is what the file was like while its path still led to it.
pub data OpenFile { file: io.File, stat: io.Stat }

// A file's device and inode.
pub type Identity = (Int, Int)

pub fn identity_of(stat: io.Stat) -> Identity { (stat.device, stat.inode) }

// Returns none if the path leads to nothing.
pub fn Input.stat(self) -> io.Stat? fails Failure {
  io.stat(@path) catch e { fail @unreadable(e) }
}

// Returns none if the file can't be reached. That's reported when it's this input's turn to be
// read.
pub fn Input.identity(self) -> Identity? {
  identity_of(try (io.stat(@path) catch _ { none }))
}

pub fn Input.check_exists(self) fails Failure {
  if @stat() is none { fail @unreadable(io.error(@path, :missing)) }
}

// If the file is replaced just as it's opened, the new one is opened instead. `check` may refuse
// any file that's opened.
pub fn Input.open(self, check: fn(io.Stat) fails Failure) -> OpenFile fails Failure {
  for _ in 0..tries_to_open {
    file = io.open(@path) catch e { fail @unreadable(e) }
    stat = file.stat() catch e { fail @unreadable(e) }
    check(stat)
    if stat.kind != :file or @identity() == identity_of(stat) { return OpenFile { file, stat } }
  }

  fail @unreadable(io.error(@path, :changed))
}

// A file that's rewritten once it's open is refused, since its names may have left it by then.
pub fn Input.read_clip(self, opened: OpenFile) -> Clip fails Failure {
  OpenFile { file, stat } = opened
  clip = {
    bytes = file.read_all()
    if stat.kind == :file and file.stat() != stat { fail file.error(:changed) }
    Clip.parse(bytes)
  } catch e {
    fail match e {
      io.Error(error) => @unreadable(error)
      capture.Damaged(damage) => damaged_clip(@mention, damage)
    }
  }

  Clip { ..clip, mention: @mention }
}

pub fn Input.unreadable(self, error: io.Error) -> Failure { bad_line(@mention?.line, "{error}") }
