// Reads a cue sheet, and the clips that it names. README.md has the format.

import cli
import io
import system
import ./capture
import ./job { Clip, Entry, Failure, Mention, Part, about }

const blanks = ascii_set(" \t")

// `paths` says where each of the clips was read from.
pub data Sheet { entries: List<Entry>, clips: List<Clip>, paths: List<Path> }

// The sheet that `--alert` and `--at` stand for.
pub fn Sheet.of_alert(path: Path, at: Duration) -> Sheet fails Failure {
  Sheet { entries: [Entry.of_alert(at)], clips: [read_clip(path, none)], paths: [path] }
}

// Reads each clip once, however many names it goes by.
pub fn Sheet.read(path: Path, folder: Str) -> Sheet fails Failure {
  bytes = io.read(path) catch e { fail Failure.bad_input("{e}") }
  var clips = List<Clip>(), paths = List<Path>(), indexes = Map<(Int, Int), Size>()

  // A name needn't be UTF-8, and nor need a comment.
  entries = parse(system.decode_file_name(bytes), mention => {
    // The engineer writes the sheet, so like `--alert` it may name any file.
    name = mention.name
    clip_path = system.any_path(if name.starts_with("/") { name } else { "{folder}/{name}" })
    identity = identify(clip_path) catch e { fail Failure.bad_input(about(mention.line, "{e}")) }
    if indexes.get(identity) is some(index) { return index }
    indexes[identity] = clips.size
    clips.push(read_clip(clip_path, mention))
    paths.push(clip_path)
    clips.size - 1
  })

  Sheet { entries, clips, paths }
}

fn identify(path: Path) -> (Int, Int) fails io.Error {
  stat = io.stat(path) else fail io.error(path, :missing)
  (stat.device, stat.inode)
}

fn read_clip(path: Path, mention: Mention?) -> Clip fails Failure {
  clip = Clip.parse(io.read(path)) catch e {
    fail match e {
      io.Error(error) => Failure.bad_input(about(mention?.line, "{error}"))
      capture.Damaged(damage) => job.bad_clip(mention, job.unusable("alert", damage))
    }
  }

  Clip { ..clip, mention }
}

// `find_clip` gives the index of the clip that a word names.
fn parse(text: Str, find_clip: fn(Mention) -> Size fails Failure) -> List<Entry> fails Failure {
  // The cues are in order of time, and each has something to play.
  claim if succeeds {
    result.size > 0
      and (every index in 1..result.size { result[index - 1].at <= result[index].at })
      and every entry in result { entry.parts.any(part => part is :clip(_)) }
  }

  var entries = List<Entry>()
  for index, written in text.lines() {
    line = index + 1
    words = written.split_in(blanks).filter(word => not word.is_empty())
    if words.is_empty() or words[0].starts_with("#") { continue }
    at = parse_time(words[0])
      else fail bad_line(line, "a cue has to begin with a time, such as 30s or 1h30m")
    if entries.last() is some(before) and at < before.at {
      fail bad_line(line, "the cue's time is earlier than the one before")
    }

    var parts = List<Part>()
    for word in words[1..] {
      if word.strip_prefix("+") is some(time) {
        pause = parse_time(time)
          else fail bad_line(line, "a pause has to be + and a time, such as +250ms ({word})")
        parts.push(:pause(pause))
      } else {
        parts.push(:clip(find_clip(Mention { line, name: word })))
      }
    }

    if not parts.any(part => part is :clip(_)) { fail bad_line(line, "the cue has no clip") }
    entries.push(Entry { line, at, parts })
  }

  if entries.is_empty() { fail :bad_input("the sheet has no cues") }
  entries
}

fn bad_line(line: Size, message: Str) -> Failure { :bad_input(about(line, message)) }

data Time is cli.Cli { at: Duration }

// This goes by way of std/cli so as to accept just what `--at` does. `time.parse_duration` also
// takes times that are negative, or aren't whole microseconds.
fn parse_time(word: Str) -> Duration? {
  cli.parse<Time>("splice", ["--at={word}"]).at catch _ { none }
}
