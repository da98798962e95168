// Runs the command with --rest.
import server/scenarios { CommandResult, run_command, write_file }
import ./main { passing_report, summary_of, with_files }
import ./samples { rig_file, show_file }

test "a planned rest passes if it's at least the recommended one" with scenarios {
  (rest, per_hour) = each(("24", "112.50"), ("52", "60.00"), ("99999999999999999999", "0.00"))
  verdict = "PASS: rest {rest} s is enough, for up to {per_hour} shows an hour. The least is 24 s."
  with_files(rig_file, show_file, () => {
    expect run_command("rig show --rate 1 --rest {rest}")
      == CommandResult { stdout: "{verdict}\n{passing_report.cut('\n').1 else ""}" }
  })
}

test "a rest that's too short fails, with each joint that needs more" with scenarios {
  (rest, joints) = each<(Int, List<Text>)>((0, ["neck", "jaw"]), (23, ["neck"]))
  with_files(rig_file, show_file, () => {
    write_file("rig", rig_file.replace("0,0,2,4", "0,0,1.5,4"))
    (exit_code, lines) = summary_of("rig show --rate 1 --rest {rest}")
    expect exit_code == 1
    expect lines[0] == "FAIL: rest {rest} s is too short. The least is 24 s."
    expect lines[1..lines.size - 2]
      == joints.map(joint => "  {joint} averages more than its continuous rating.")
  })
}

test "a planned rest changes nothing if no rest makes the show safe" with scenarios {
  with_files(rig_file, show_file, () => {
    expect run_command("rig show --rate 2.25 --rest {each(0, 1000)}")
      == run_command("rig show --rate 2.25")
  })
}

test "a planned rest has to be whole seconds from 0" with scenarios {
  with_files(rig_file, show_file, () => {
    outcome = run_command("rig show --rate 1 --rest={each("1.5", "-1", "", "60s", "1e3")}")
    expect outcome.exit_code == 2 and outcome.stdout.is_empty()
    expect outcome.stderr.contains("--rest")
  })
}
