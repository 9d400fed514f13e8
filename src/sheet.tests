// A clip's index is the size of its name.
fn entries_in(text: Str) -> List<Entry> {
  var names = Names()
  lines = parse(text, edit names)
  clip_indexes = names.mentions.map(mention => Size(mention.name.size))
  lines.map(line => line.to_entry(clip_indexes))
}

test "a line is a time, and then clips and pauses" {
  ending = each("\n", "\r\n")
  lines = [
    "# the weekly test", "10m  a +1s\tbb", " \t", "  #10m a", "\t25m30s +0s #cc ", "25m30s a",
  ]
  expect entries_in(lines.join(ending) + each("", ending)) == [
    Entry { line: 2, at: 10m, parts: [:clip(1), :pause(1s), :clip(2)] },
    Entry { line: 5, at: 1530s, parts: [:pause(0s), :clip(3)] },
    Entry { line: 6, at: 1530s, parts: [:clip(1)] },
  ]
}

test "a bad line is refused by its number" {
  no_time = "a cue has to begin with a time, such as 30s or 1h30m"
  (line, message): (Str, Str) = each(
    ("a", no_time),
    ("5 a", no_time),
    ("-1s a", no_time),
    ("1.0000005s a", no_time),
    ("--help a", no_time),
    ("999999us a", "the cue's time is earlier than the one before"),
    ("2s", "the cue has no clip"),
    ("2s +1s", "the cue has no clip"),
    ("2s a + 1s", "a pause has to be + and a time, such as +250ms (+)"),
    ("2s a +-1s", "a pause has to be + and a time, such as +250ms (+-1s)"),
  )
  expect entries_in("1s a\n\n{line}\nnonsense") fails :bad_input(said)
    and said == "line 3: {message}"
}

table Fragment | written: Str {
  nothing      | ""
  plus         | "+"
  minus        | "-"
  zero         | "0"
  seconds      | "5s"
  minutes      | "1.5m"
}

test "a word begins a cue just if --at takes it and it couldn't be a pause" {
  word = [each(Fragment.all), each(Fragment.all), each(Fragment.all)]
    .map(fragment => fragment.written)
    .join("")
  if word.is_empty() { return }
  is_pause = (entries_in("0s a {word}")[0].parts[1] is :pause(_)) catch _ { false }
  time: Duration? = cli.parse<Time>("splice", ["--at={word}"]).at catch _ { none }
  line = "{each("", " ", "\t", "\u{feff}")}{word} a"
  if time is some(at) and not is_pause {
    expect entries_in(line) == [Entry { line: 1, at, parts: [:clip(1)] }]
  } else {
    expect entries_in(line) fails :bad_input(
      "line 1: a cue has to begin with a time, such as 30s or 1h30m"
    )
  }
}

test "a sheet needs a cue" {
  expect entries_in(each("", "\n", "# 1s a\r\n")) fails :bad_input("the sheet has no cues")
}

test "each name is listed once, with its first line, as far as any fault" {
  var names = Names()
  expect parse("0s b a b\n1s a c + d", edit names) fails :bad_input(_)
  expect names.mentions.map(mention => "{mention.line} {mention.name}") == ["1 b", "1 a", "2 c"]
}
