// An output that's one of the inputs. test/streams.py tries `live`, which needs a real shell.
import server/scenarios { read_file_bytes, run_command, write_file }
import ../helpers { capture_of }
import ../main { program, refusal, sheet_settings, silencing, with_tool, write_blip, write_capture }

test "the output can't be the sheet or one of its clips" with scenarios {
  with_tool(() => {
    write_file("day/cues", "0s ../in\n3ms ../alert")
    write_file("program", capture_of(program()))
    expect run_command("file program -o ./day/cues {sheet_settings}")
      == refusal(2, "--out is one of the inputs")
    expect run_command("file program -o alert {sheet_settings}")
      == refusal(2, "line 2: --out is one of the inputs (../alert)")
  })
}

test "a clip that's named as the output is left as it was" with scenarios {
  with_tool(() => {
    write_capture("in", [0.0; 20], 800)
    write_blip("day/a", 0.25)
    write_blip("day/b", 0.5)
    write_file("day/cues", "0ms a\n12.5ms b\n")
    before = read_file_bytes("day/b")
    expect run_command("file in -o ./day/b {silencing(800)}")
      == refusal(2, "line 2: --out is one of the inputs (b)")
    expect read_file_bytes("day/b") == before
  })
}
