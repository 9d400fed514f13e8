import io
import system { FakeDisk }
import ./helpers { capture_of, samples_of }
import ./request { Mention }

with Fs, Disk, FileInfo, FileControl = FakeDisk.new()

test "names start from the sheet's folder, and two names for a file are one clip" {
  io.make_folders("day")
  io.save("day/a", capture_of(samples_of([0.5])))
  io.save("a", capture_of(samples_of([0.25])))
  io.save("day/cues", concat(["\u{feff}# caf", [u8(0xe9)], "\n0s a ./a\n1s ../a ../day/a a"]))
  loaded = Loader { guard: StdoutGuard.off() }.load_sheet("day/cues", "day")
  expect loaded.entries == [
    Entry { line: 2, at: 0s, parts: [:clip(0), :clip(0)] },
    Entry { line: 3, at: 1s, parts: [:clip(1), :clip(0), :clip(0)] },
  ]
  expect loaded.clips == [
    Clip { rate: 1000, samples: samples_of([0.5]), mention: Mention { line: 2, name: "a" } },
    Clip { rate: 1000, samples: samples_of([0.25]), mention: Mention { line: 3, name: "../a" } },
  ]
}
