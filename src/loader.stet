// Reads all that a run needs but its program: the sheet, if there is one, and the clips.

import system
import ./failures { Failure }
import ./input_file { Identity, Input, OpenFile, identity_of }
import ./overwriting { StdoutGuard }
import ./request { Clip, Entry }
import ./sheet { Names }

// `guard` is shown each file as it's opened.
pub data Loader { guard: StdoutGuard }

// `inputs` has the sheet, if there is one, and then each name that a clip goes by.
pub data Loaded { entries: List<Entry>, clips: List<Clip>, inputs: List<Input> }

// Loads the one cue that `--alert` and `--at` stand for.
pub fn Loader.load_alert(self, path: Path, at: Duration) -> Loaded fails Failure {
  input = Input { path }
  Loaded { entries: [Entry.of_alert(at)], clips: [input.read_clip(@open(input))], inputs: [input] }
}

// Reads each clip once, however many names it goes by. Relative names start from `folder`.
pub fn Loader.load_sheet(self, path: Path, folder: Str) -> Loaded fails Failure {
  input = Input { path }
  opened = @open(input)
  bytes = opened.file.read_all() catch e { fail input.unreadable(e) }
  var names = Names()

  // A name needn't be UTF-8, and nor need a comment.
  lines = sheet.parse(system.decode_file_name(bytes), edit names) catch failure {
    _ = @read_clips(inputs_for(names, folder))  // A bad clip that comes earlier is reported first.
    fail failure
  }

  clip_inputs = inputs_for(names, folder)
  (clips, clip_indexes) = @read_clips(clip_inputs)
  var entries = List<Entry>()
  for line in take lines { entries.push(line.to_entry(clip_indexes)) }
  Loaded { entries, clips, inputs: [input] + clip_inputs }
}

fn inputs_for(names: Names, folder: Str) -> List<Input> {
  names.mentions.map(mention => Input { path: sheet.clip_path(folder, mention.name), mention })
}

// Returns the clips, and the index of each input's. Only an open file is sure to keep its identity,
// and there may be too many to keep open. So a first look finds the inputs that seem to be one
// file, and each of them is looked at again while that file is open.
fn Loader.read_clips(self, inputs: [Input]) -> (List<Clip>, List<Size>) fails Failure {
  seen = inputs.map(input => input.identity())
  var alike = Map<Identity?, List<Size>>()
  for index, identity in seen { alike.get_or_insert(identity, []).push(index) }

  var clips = List<Clip>(), clip_indexes = List<Size?>.filled(inputs.size, none)
  for index, input in inputs {
    if clip_indexes[index] is not none { continue }

    // This is only for the message. If a folder on the way is really a file, a sheet's clip is said
    // to be missing, where `open` would say that it isn't a folder.
    if seen[index] is none { input.check_exists() }
    opened = @open(input)
    clip_indexes[index] = clips.size
    for other in alike.get(seen[index]) else panic("every input is listed") {
      if clip_indexes[other] is none and inputs[other].identity() == identity_of(opened.stat) {
        clip_indexes[other] = clips.size
      }
    }

    clips.push(input.read_clip(opened))
  }

  (clips, clip_indexes.map(index => index else panic("every input has been read")))
}

fn Loader.open(self, input: Input) -> OpenFile fails Failure {
  input.open(stat => @guard.check(stat, input.mention))
}
