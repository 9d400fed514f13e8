// An output that's one of the inputs. test/streams.py tries `live`, which needs a real shell.
import server/scenarios { run_command, write_file }
import ../helpers { capture_of }
import ../main { program, refusal, sheet_settings, with_tool }

test "the output can't be the sheet or one of its clips" with scenarios {
  with_tool(() => {
    write_file("day/cues", "0s ../in\n3ms ../alert")
    write_file("program", capture_of(program()))
    expect run_command("file program -o ./day/cues {sheet_settings}")
      == refusal(2, "--out is one of the inputs")
    expect run_command("file program -o alert {sheet_settings}")
      == refusal(2, "line 2: --out is one of the inputs (../alert)")
  })
}
