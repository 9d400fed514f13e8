// The grammar of a cue sheet, which README.md describes. src/loader.stet reads the files.

import cli
import system
import ./failures { Failure, bad_line }
import ./request { Entry, Mention, Part }

const blanks = ascii_set(" \t")

// A cue as it's written. It's too soon to say which of its names are for the same clip.
pub data Line { number: Size, at: Duration, items: List<Item> }

// A name is given by its index among the sheet's names.
pub type Item = name(Size) | pause(Duration)

// Each of a sheet's names for its clips, once, in the order that they first come.
pub type Names { pub readonly mentions: List<Mention> = [], indexes: Map<Text, Size> = Map() }

pub fn Names.new() -> Names { Names {} }

// Returns the name's index, and adds it if it's new.
fn Names.add(edit self, name: Str, line: Size) -> Size {
  if @indexes.get(name) is some(index) { return index }
  @indexes[name] = @mentions.size
  @mentions.push(Mention { line, name })
  @mentions.size - 1
}

// If this fails, `names` has all those that came before the fault.
pub fn parse(text: Str, edit names: Names) -> List<Line> fails Failure {
  // The cues are in order of time, and each has something to play.
  claim if succeeds {
    result.size > 0
      and (every index in 1..result.size { result[index - 1].at <= result[index].at })
      and every line in result { line.items.any(item => item is :name(_)) }
  }

  var lines = List<Line>()
  for index, written in text.lines() {
    number = index + 1
    words = written.split_in(blanks).filter(word => not word.is_empty())
    if words.is_empty() or words[0].starts_with("#") { continue }

    // `--at` allows a plus sign, but in a sheet that marks a pause.
    at = (if words[0].starts_with("+") { none } else { parse_time(words[0]) })
      else fail bad_line(number, "a cue has to begin with a time, such as 30s or 1h30m")
    if lines.last() is some(before) and at < before.at {
      fail bad_line(number, "the cue's time is earlier than the one before")
    }

    var items = List<Item>()
    for word in words[1..] {
      if word.strip_prefix("+") is some(time) {
        pause = parse_time(time)
          else fail bad_line(number, "a pause has to be + and a time, such as +250ms ({word})")
        items.push(:pause(pause))
      } else {
        items.push(:name(names.add(word, number)))
      }
    }

    if not items.any(item => item is :name(_)) { fail bad_line(number, "the cue has no clip") }
    lines.push(Line { number, at, items })
  }

  if lines.is_empty() { fail :bad_input("the sheet has no cues") }
  lines
}

// `clip_indexes` has the index of each name's clip.
pub fn Line.to_entry(self, clip_indexes: [Size]) -> Entry {
  // So what `parse` claims of the lines holds of the entries too.
  claim result.at == @at
  claim result.parts.any(part => part is :clip(_)) == @items.any(item => item is :name(_))

  parts = @items.map(item => match item {
    :name(index) => Part.clip(clip_indexes[index])
    :pause(time) => Part.pause(time)
  })

  Entry { line: @number, at: @at, parts }
}

// The engineer writes the sheet, so like `--alert` it may name any file.
pub fn clip_path(folder: Str, name: Str) -> Path {
  system.any_path(if name.starts_with("/") { name } else { "{folder}/{name}" })
}

data Time is cli.Cli { at: Duration }

// This goes by way of std/cli so as to accept just what `--at` does. `time.parse_duration` also
// takes times that are negative, or aren't whole microseconds.
fn parse_time(word: Str) -> Duration? {
  cli.parse<Time>("splice", ["--at={word}"]).at catch _ { none }
}
