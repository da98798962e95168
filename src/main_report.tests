// Runs the command, and reads its report: why a show fails, wear and service, and how it's written.
import server/scenarios { CommandResult, run_command, write_file }
import ./main { summary_of, with_files }
import ./samples { dragon_rig, rig_file, rig_header, show_file }

const chatter_rig = "{rig_header}\njaw,0,1,0,0,1.6,8,120,1000000,50000"

test "a show that's played too fast fails, and the report says where" with scenarios {
  with_files(rig_file, show_file, () => {
    expect summary_of("rig show --rate 2.25")
      == (
        1,
        [
          "FAIL: no rest makes this show safe.",
          "  neck exceeds its peak speed at 0.444 s, in wake. Peak deg/s 22.5 (113%).",
          "  neck exceeds its peak speed at 0.889 s, in roar. Peak deg/s 22.5 (113%).",
          "  jaw exceeds its peak speed at 0.889 s, in roar. Peak deg/s 202.5 (102%).",
          "  jaw exceeds its peak torque at 0.889 s, in roar. Peak Nm 16.405 (411%).",
          "  neck exceeds its peak speed at 1.778 s, in sleep, snoring. Peak deg/s 22.5 (113%).",
          "  jaw exceeds its peak torque at 1.778 s, in sleep, snoring. Peak Nm 12.429 (311%).",
          "The show lasts 3.556 s.",
          "Service is first due on neck, after 25 shows.",
        ],
      )
  })
}

test "the way back to the opening pose can fail a show, and cause the most wear" with scenarios {
  show_text = """
    scene,neck,jaw
    wakes,0,0
    wakes,1,20
    lunge,22,40
    lunge,30,60
    lunge,31,70
    gapes,20,70
    gapes,10,70
    gapes,2,70
    """

  stdout = """
    FAIL: no rest makes this show safe.
      neck exceeds its peak torque at 1.000 s, in lunge. Peak Nm 69.851 (117%).
      jaw exceeds its peak speed at 4.000 s, in (reset). Peak deg/s 140.0 (117%).
    The show lasts 5.000 s.
    Service is first due on jaw, after 7142 shows.

    joint    peak deg/s        peak Nm         RMS Nm  travel deg  reversals  rest s  shows to service
    neck     42.0 (47%)  69.851 (117%)  27.114 (226%)        62.0          2    FAIL             16129
    jaw    140.0 (117%)    3.000 (38%)   2.122 (133%)       140.0          2    FAIL              7142

    most wear  joint  starts s          by  plays to service
    (reset)    jaw       4.000    70.0 deg             14285
    lunge      jaw       1.000    50.0 deg             20000
    gapes      neck      2.500    29.0 deg             34482
    wakes      neck      0.000  1 reversal             50000

    """

  with_files(dragon_rig, show_text, () => {
    expect run_command("rig show --rate 2") == CommandResult { exit_code: 1, stdout }
  })
}

test "a joint that can't cool fails the show" with scenarios {
  with_files(rig_file, show_file, () => {
    write_file("rig", rig_file.replace("neck,0,0,20,0", "neck,0,0,20,10"))
    expect summary_of("rig - --rate 1", "scene,neck,jaw\nwait,0,0")
      == (
        1,
        [
          "FAIL: no rest makes this show safe.",
          "  neck can't cool: its resting load uses all of its continuous rating.",
          "The show lasts 3.000 s.",
          "No joint moves, so none wears.",
        ],
      )
  })
}

test "a joint may rest at its continuous rating, but not above it" with scenarios {
  rig_text = """
    {rig_header}
    wing,5,1,4,-10.000001,10,30,60,1000,1000
    tail,2,1,-5,5,5,30,60,1000,1000
    """

  stdout = """
    FAIL: no rest makes this show safe.
      wing can't cool: its resting load uses all of its continuous rating.
    The show lasts 1.000 s.
    No joint moves, so none wears.

    joint  peak deg/s      peak Nm        RMS Nm  travel deg  reversals  rest s  shows to service
    wing     0.0 (0%)  4.000 (14%)   4.000 (40%)         0.0          0    FAIL                 -
    tail     0.0 (0%)  5.000 (17%)  5.000 (100%)         0.0          0       0                 -

    """

  with_files(rig_text, "scene,tail,wing\nasleep,-12.5,40\nasleep,-12.5,40\n", () => {
    expect run_command("rig show --rate 4") == CommandResult { exit_code: 1, stdout }
  })
}

test "a joint past a peak is given no rest, and one that stands still no service" with scenarios {
  with_files(rig_file, show_file, () => {
    outcome = run_command("rig - --rate 1", input: "scene,neck,jaw\na,0,0\na,21,0")
    expect outcome.exit_code == 1
    expect outcome.stdout.split_text("\n\n").get(1) == """
      joint   peak deg/s       peak Nm         RMS Nm  travel deg  reversals  rest s  shows to service
      neck   21.0 (105%)  20.000 (67%)  20.000 (200%)        42.0          2    FAIL                23
      jaw       0.0 (0%)    0.000 (0%)     0.000 (0%)         0.0          0       0                 -
      """
  })
}

test "the joint that's due first may be anywhere in the rig" with scenarios {
  (reversals, due) = each(
    (104, "neck, after 25 shows"),
    (99, "jaw, after 24 shows"),
    (7, "jaw, after 1 show"),
    (3, "jaw, after 0 shows"),
  )

  with_files(rig_file, show_file, () => {
    write_file("rig", rig_file.replace("100000,100", "100000,{reversals}"))
    expect summary_of("rig show --rate 1").1.last() == "Service is first due on {due}."
  })
}

test "a scene with more wear comes first, even if it allows as many whole plays" with scenarios {
  with_files(rig_file, show_file, () => {
    // The neck may travel 1,000 degrees between services.
    lines = "scene,neck,jaw\nnod,0,0\nnod,255,0\nnod,0,0\nlunge,495,0\nlunge,0,0"
    expect run_command("rig - --rate 0.01 --top 1", input: lines).stdout.lines().last()
      == "lunge      neck    300.000  990.0 deg                 1"
  })
}

test "--top shortens the list of wear, and --scenes lists every scene" with scenarios {
  with_files(rig_file, show_file, () => {
    expect run_command("rig show --rate 1 --top 1").stdout
      .ends_with("plays to service\nroar       jaw       2.000  2 reversals                50\n")

    sections =
      run_command("rig show --rate 1 --top 0 --scenes").stdout.split_text("\n\n").map(s => Text(s))
    expect sections.size == 3
    expect sections[2].lines() == [
      "scene           joint  starts s  peak deg/s       peak Nm         RMS Nm  travel deg  reversals",
      "wake            neck      0.000  10.0 (50%)  20.000 (67%)  20.000 (200%)        10.0          1",
      "wake            jaw       0.000    0.0 (0%)    0.000 (0%)     0.000 (0%)         0.0          0",
      "roar            neck      2.000  10.0 (50%)  20.000 (67%)  20.000 (200%)        10.0          0",
      "roar            jaw       2.000  90.0 (45%)   3.642 (92%)   2.963 (149%)       180.0          2",
      "sleep, snoring  neck      4.000  10.0 (50%)  20.000 (67%)  20.000 (200%)        20.0          1",
      "sleep, snoring  jaw       4.000  45.0 (23%)   2.857 (72%)   2.495 (125%)        90.0          2",
      "(reset)         neck      6.000    0.0 (0%)  20.000 (67%)  20.000 (200%)         0.0          0",
      "(reset)         jaw       6.000    0.0 (0%)   0.786 (20%)    0.556 (28%)         0.0          0",
    ]
  })
}

test "a demand may equal its rating, and a scene that comes back is listed again" with scenarios {
  rig_text = """
    {rig_header}
    jaw,0,3,0,0,3,3,10,1000,3
    """

  show_text = """
    scene,jaw
    waits,0
    opens,10
    holds,10
    holds,10
    opens,10.001
    shuts,5
    holds,5
    gasps,5.001
    shuts,0
    """

  stdout = """
    PASS: rest 0 s between shows, for up to 327.27 shows an hour.
    The show lasts 11.000 s.
    Service is first due on jaw, after 0 shows.

    joint   peak deg/s       peak Nm       RMS Nm  travel deg  reversals  rest s  shows to service
    jaw    10.0 (100%)  3.000 (100%)  2.023 (68%)        20.1          4       0                 0

    most wear  joint  starts s          by  plays to service
    opens      jaw       1.000  1 reversal                 3
    shuts      jaw       5.000  1 reversal                 3
    gasps      jaw       7.000  1 reversal                 3
    shuts      jaw       8.000  1 reversal                 3
    opens      jaw       4.000     0.1 deg           1000000

    scene    joint  starts s   peak deg/s       peak Nm        RMS Nm  travel deg  reversals
    waits    jaw       0.000     0.0 (0%)    0.000 (0%)    0.000 (0%)         0.0          0
    opens    jaw       1.000  10.0 (100%)  3.000 (100%)  3.000 (100%)        10.0          1
    holds    jaw       2.000     0.0 (0%)    0.000 (0%)    0.000 (0%)         0.0          0
    opens    jaw       4.000     0.1 (1%)  3.000 (100%)  3.000 (100%)         0.1          0
    shuts    jaw       5.000    5.1 (51%)  3.000 (100%)  3.000 (100%)         5.1          1
    holds    jaw       6.000     0.0 (0%)    0.000 (0%)    0.000 (0%)         0.0          0
    gasps    jaw       7.000     0.1 (1%)  3.000 (100%)  3.000 (100%)         0.1          1
    shuts    jaw       8.000    5.1 (51%)  3.000 (100%)  3.000 (100%)         5.1          1
    (reset)  jaw       9.000     0.0 (0%)    0.000 (0%)    0.000 (0%)         0.0          0

    """

  with_files(rig_text, show_text, () => {
    expect run_command("rig show --rate 1 --scenes") == CommandResult { stdout }
  })
}

test "the wear table writes thousands of reversals without a comma" with scenarios {
  stdout = """
    PASS: rest 0 s between shows, for up to 2.39 shows an hour.
    The show lasts 1502.000 s.
    Service is first due on jaw, after 33 shows.

    joint  peak deg/s      peak Nm       RMS Nm  travel deg  reversals  rest s  shows to service
    jaw      1.0 (1%)  1.000 (13%)  1.000 (63%)      1500.0       1500       0                33

    most wear  joint  starts s              by  plays to service
    chatter    jaw       0.000  1499 reversals                33
    (reset)    jaw    1500.000      1 reversal             50000

    """

  with_files(chatter_rig, "scene,jaw\n{"chatter,0\nchatter,1\n".repeat(750)}", () => {
    expect run_command("rig show --rate 1") == CommandResult { stdout }
  })
}

test "no number in any kind of report has a comma, however large" with scenarios {
  (peak_speed, options) =
    each((9000, ""), (9000, "--rest 9999999"), (9000, "--rest 2000"), (20, ""))
  (service, seconds) = (each("999999999999,9999999", "9999999,9999999999"), each("", "100000"))
  rig_text = "{rig_header},thermal_s\njaw,0,9000,0,0,2000,99000,{peak_speed},{service},{seconds}"
  scenes = ["chatter", "gnash", "snap"].map(scene => "{scene},0\n{scene},2000\n".repeat(600))
  with_files(rig_text, "scene,jaw\n{scenes.join("")}", () => {
    outcome = run_command("rig show --rate 1 --scenes --skip gnash {options}")
    expect outcome.stdout.contains("most wear")
    expect outcome.stdout.words().filter(word => word.trim_suffix(",").has(',')).is_empty()
  })
}

test "a name can't send control characters to the terminal" with scenarios {
  with_files(rig_file, show_file, () => {
    write_file("rig", rig_file.replace("neck,0,0,20,0", "\u{1b}[2J,0,0,20,10"))
    outcome =
      run_command("rig - --rate 1 --scenes", input: "scene,\u{1b}[2J,jaw\n\u{1b},0,0\n\u{1b},21,0")
    expect outcome.exit_code == 1
    expect not outcome.stdout.has('\u{1b}')
  })
}
