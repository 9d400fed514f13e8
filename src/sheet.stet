// Reads a cue sheet, and the clips that it names. README.md has the format.

import cli
import io
import system
import ./failures { Failure, bad_line }
import ./input_file { Identity, Input, OpenFile, identity_of }
import ./overwriting { StdoutGuard }
import ./request { Clip, Entry, Mention, Part }

const blanks = ascii_set(" \t")

// `inputs` has the sheet, if there is one, and then each name that a clip goes by.
pub data Sheet { entries: List<Entry>, clips: List<Clip>, inputs: List<Input> }

// The sheet that `--alert` and `--at` stand for.
pub fn Sheet.of_alert(path: Path, at: Duration, guard: StdoutGuard) -> Sheet fails Failure {
  name = Input { path }
  Sheet {
    entries: [Entry.of_alert(at)],
    clips: [name.read_clip(open(name, guard))],
    inputs: [name],
  }
}

// Reads each clip once, however many names it goes by.
pub fn Sheet.read(path: Path, folder: Str, guard: StdoutGuard) -> Sheet fails Failure {
  sheet_file = Input { path }
  bytes = open(sheet_file, guard).file.read_all() catch io.Error(e) {
    fail sheet_file.unreadable(e)
  }

  var names = List<Input>(), indexes = Map<Text, Size>()

  // A name needn't be UTF-8, and nor need a comment.
  var entries = parse(system.decode_file_name(bytes), mention => {
    name = mention.name
    if indexes.get(name) is some(index) { return index }
    indexes[name] = names.size

    // The engineer writes the sheet, so like `--alert` it may name any file.
    clip_path = system.any_path(if name.starts_with("/") { name } else { "{folder}/{name}" })
    names.push(Input { path: clip_path, mention })
    names.size - 1
  }) catch failure {
    _ = read_clips(names, guard)  // A bad clip that comes earlier is reported first.
    fail failure
  }

  // So far, a part has the index of its clip's name.
  (clips, clip_indexes) = read_clips(names, guard)
  for edit entry in entries {
    for edit part in entry.parts {
      if part is :clip(index) { part = :clip(clip_indexes[index]) }
    }
  }

  Sheet { entries, clips, inputs: [sheet_file] + names }
}

// Returns the clips, and the index of each name's. Only an open file is sure to keep its identity,
// and there may be too many to keep open. So a first look finds the names that seem to be for one
// file, and each of them is looked at again while that file is open.
fn read_clips(names: [Input], guard: StdoutGuard) -> (List<Clip>, List<Size>) fails Failure {
  seen = names.map(name => name.identity())
  var alike = Map<Identity?, List<Size>>()
  for index, identity in seen { alike.get_or_insert(identity, []).push(index) }

  var clips = List<Clip>(), clip_indexes = List<Size?>.filled(names.size, none)
  for index, name in names {
    if clip_indexes[index] is not none { continue }

    // This is only for the message. If a folder on the way is really a file, a sheet's clip is said
    // to be missing, where `open` would say that it isn't a folder.
    if seen[index] is none { name.check_exists() }
    opened = open(name, guard)
    clip_indexes[index] = clips.size
    for other in alike.get(seen[index]) else panic("every name is listed") {
      if clip_indexes[other] is none and names[other].identity() == identity_of(opened.stat) {
        clip_indexes[other] = clips.size
      }
    }

    clips.push(name.read_clip(opened))
  }

  (clips, clip_indexes.map(index => index else panic("every name has been read")))
}

fn open(input: Input, guard: StdoutGuard) -> OpenFile fails Failure {
  input.open(stat => guard.check(stat, input.mention))
}

// `find_clip` gives the index that stands for a clip's name.
fn parse(text: Str, find_clip: fn(Mention) -> Size fails Failure) -> List<Entry> fails Failure {
  // The cues are in order of time, and each has something to play.
  claim if succeeds {
    result.size > 0
      and (every index in 1..result.size { result[index - 1].at <= result[index].at })
      and every entry in result { entry.parts.any(part => part is :clip(_)) }
  }

  var entries = List<Entry>()
  for index, written in text.lines() {
    line = index + 1
    words = written.split_in(blanks).filter(word => not word.is_empty())
    if words.is_empty() or words[0].starts_with("#") { continue }

    // `--at` allows a plus sign, but in a sheet that marks a pause.
    at = (if words[0].starts_with("+") { none } else { parse_time(words[0]) })
      else fail bad_line(line, "a cue has to begin with a time, such as 30s or 1h30m")
    if entries.last() is some(before) and at < before.at {
      fail bad_line(line, "the cue's time is earlier than the one before")
    }

    var parts = List<Part>()
    for word in words[1..] {
      if word.strip_prefix("+") is some(time) {
        pause = parse_time(time)
          else fail bad_line(line, "a pause has to be + and a time, such as +250ms ({word})")
        parts.push(:pause(pause))
      } else {
        parts.push(:clip(find_clip(Mention { line, name: word })))
      }
    }

    if not parts.any(part => part is :clip(_)) { fail bad_line(line, "the cue has no clip") }
    entries.push(Entry { line, at, parts })
  }

  if entries.is_empty() { fail :bad_input("the sheet has no cues") }
  entries
}

data Time is cli.Cli { at: Duration }

// This goes by way of std/cli so as to accept just what `--at` does. `time.parse_duration` also
// takes times that are negative, or aren't whole microseconds.
fn parse_time(word: Str) -> Duration? {
  cli.parse<Time>("splice", ["--at={word}"]).at catch _ { none }
}
