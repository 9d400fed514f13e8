// A cue plays what its own names held, whatever another program does to the clips meanwhile.
import file_details
import io
import sim
import tasks
import server/scenarios { main_host, read_file_bytes, run_command, write_file }
import ../helpers { capture_of, samples_of }
import ../main { ClipName, run_live, silencing, spikes, values_in, with_tool }

const last_operation = 100

// A clip that's told from the others by its one sample that isn't zero, which is this many 64ths.
fn marked_clip(mark: Int) -> List<u8> { capture_of(samples_of([0.0, F32(mark) / 64.0, 0.0]), 800) }

// Plays the sheet over silence, and makes a change to the disk just before the run's file operation
// of this number. Returns the mark of each clip that aired, or none if the run was refused.
fn marks_aired(is_live: Bool, operation: Int, change: concurrent fn()) -> List<Int>? {
  input = capture_of(samples_of([0.0; 60]), 800)
  write_file("in", input)
  ((exit_code, output), changed) = sim.pause_at_file_operation(
    operation,
    1m,
    () => if is_live {
      (code, streamed, _) = run_live(silencing(800), input)
      (code, streamed)
    } else {
      code: Int? = run_command("file in -o out {silencing(800)}").exit_code
      (code, read_file_bytes("out") else [])
    },
    _ => main_host().run_function(change),
  )

  if operation == last_operation { expect changed is none }  // So no operation was left out.
  if exit_code != 0 {
    expect changed is not none and exit_code == 2 and output.is_empty()
    return none
  }

  levels = values_in(output)
  levels.filter(level => level != 0.0).map(level => (level * 64.0).to_int() else panic("finite"))
}

// Puts a copy of the file in its place. The old one's inode is then free for the next new file.
fn refresh(name: Str) { io.save("day/{name}", io.read("day/{name}")) }

// The ways that another program can change what a name holds.
type Change =
  | refresh(ClipName)
  | replace(ClipName)
  | overwrite(ClipName)
  | link(from: ClipName, to: ClipName)
  | swap(ClipName, ClipName)

// `mark` is for a change that writes a new clip.
fn Change.make(self, mark: Int) {
  _ = tasks.sleep(10ms)  // Two writes in one tick of the disk's clock have the same time.
  match self {
    :refresh(clip) => refresh(clip.name)
    :replace(clip) => io.save("day/{clip.name}", marked_clip(mark))
    :overwrite(clip) => io.open_to_write("day/{clip.name}").write_at(0, marked_clip(mark))
    :link(from, to) => if from != to {
      io.remove("day/{to.name}")
      file_details.make_hard_link("day/{from.name}", "day/{to.name}")
    }
    :swap(first, second) => _ = io.swap("day/{first.name}", "day/{second.name}")
  }
}

// Adds what each name holds now to all that it has held.
fn note_contents() {
  io.make_folders("held")
  for clip in ClipName.all {
    contents = io.read("day/{clip.name}")
    io.update("held/{clip.name}", held => concat([held else [], contents]))
  }
}

test "a clip airs for each of its names" with scenarios {
  with_tool(() => {
    write_file("day/cues", "0ms test\n10ms flood\n20ms ./test\n")
    write_file("day/test", marked_clip(16))
    write_file("day/flood", marked_clip(32))
    (exit_code, output, stderr) = run_live(silencing(800), capture_of(samples_of([0.0; 24]), 800))
    expect exit_code == 0 and stderr.contains("splice: line 3: ducked at 0.0200s (sample 16)")
    expect output == capture_of(samples_of(spikes(24, [(3, 0.25), (11, 0.5), (19, 0.25)])), 800)
  })
}

test "clips that are refreshed while a sheet loads still air for their own lines" with scenarios {
  (is_live, operation) = (each(false, true), each(1..=last_operation))
  with_tool(() => {
    for index, name in ["test", "slow", "flood"] {
      write_file("day/{name}", marked_clip(index + 1))
    }

    write_file("day/cues", "0ms test\n10ms slow\n20ms flood\n")
    marks = marks_aired(is_live, operation, () => for name in ["test", "flood"] { refresh(name) })
    expect marks == [1, 2, 3]
  })
}

test "a clip's old file doesn't air if it's rewritten under another name" with scenarios {
  (is_live, operation) = (each(false, true), each(1..=last_operation))
  with_tool(() => {
    write_file("day/a", marked_clip(1))
    write_file("day/b", marked_clip(2))
    write_file("day/cues", "0s a")
    marks = marks_aired(is_live, operation, () => {
      Change.swap(:a, :b).make(0)
      Change.overwrite(:b).make(3)
    })

    expect marks is none or marks == [1] or marks == [2]
  })
}

test "however clips change during a run, a cue plays what its own name held, or nothing is written" (
  lines: [ClipName; 5],
  before: [Change; 2],
  during: [Change; 4],
  is_live: Bool,
) with scenarios {
  set_time_limit(300s)
  operation = each(1..=last_operation)
  with_tool(() => {
    for clip in ClipName.all { write_file("day/{clip.name}", marked_clip(1 + Int(clip))) }
    write_file("day/cues", lines.map(clip => "0s {clip.name}\n").join(""))
    main_host().run_function(() => {
      for index, change in before { change.make(10 + index) }
      note_contents()
    })

    marks = marks_aired(
      is_live,
      operation,
      () => for index, change in during {
        change.make(20 + index)
        note_contents()
      },
    ) else return

    expect marks.size == lines.size
    for index, clip in lines {
      expect read_file_bytes("held/{clip.name}") is some(held)
        and held.contains(marked_clip(marks[index]))
    }
  })
}
