// Runs the command with --skip.
import printf { replace_control_chars }
import server/scenarios { CommandResult, run_command }
import ./main { refusal, summary_of, with_files }
import ./samples { dragon_rig, heat_rig, rig_header }

const skip_rig = """
  {rig_header}
  neck,40,8,6,3,8,60,90,1000000,50000
  jaw,0,3,0,0,1.6,8,120,1000000,50000
  """

// Each scene's angles, for the neck and the jaw.
table poses_in(scene: Str) -> Str {
  "wakes"        => "0,0 2,0 4,0 2,0 0,0 0,0"
  "roar"         => "0,0 10,10 26,20 36,10 26,20 10,10 0,0 0,0"
  "speech"       => "0,0 0,8 0,0 0,8 0,0 0,0 0,0"
  "takes flight" => "0,0 5,0 12,0 17,0 12,0 5,0 0,0 0,0"
  "lunge"        => "0,0 100,0 0,0 0,0"
  "snap"         => "0,0 0,130 0,0 0,0"
  else           => "0,0"
}

fn show_of(scenes: [Str]) -> Text {
  lines = scenes.flat_map(scene => poses_in(scene).words().map(pose => "\"{scene}\",{pose}\n"))
  "scene,neck,jaw\n{lines.join("")}"
}

test "a skipped scene is in no table, and the others close up" with scenarios {
  stdout = """
    PASS: rest 6 s between shows, for up to 124.13 shows an hour.
    The show lasts 23.000 s.
    Skipped: roar (8.000 s).
    Service is first due on neck, after 12500 shows.

    joint  peak deg/s       peak Nm        RMS Nm  travel deg  reversals  rest s  shows to service
    neck     7.0 (8%)  17.491 (30%)  8.835 (111%)        42.0          4       6             12500
    jaw      8.0 (7%)   3.000 (38%)   1.252 (79%)        32.0          4       0             12500

    most wear     joint  starts s           by  plays to service
    speech        jaw       6.000  4 reversals             12500
    wakes         neck      0.000  2 reversals             25000
    takes flight  neck     13.000  2 reversals             25000

    scene         joint  starts s  peak deg/s       peak Nm         RMS Nm  travel deg  reversals
    wakes         neck      0.000    2.0 (3%)  15.397 (26%)   9.581 (120%)         8.0          2
    wakes         jaw       0.000    0.0 (0%)    0.000 (0%)     0.000 (0%)         0.0          0
    speech        neck      6.000    0.0 (0%)   6.000 (10%)    6.000 (75%)         0.0          0
    speech        jaw       6.000    8.0 (7%)   3.000 (38%)   2.268 (142%)        32.0          4
    takes flight  neck     13.000    7.0 (8%)  17.491 (30%)  10.727 (135%)        34.0          2
    takes flight  jaw      13.000    0.0 (0%)    0.000 (0%)     0.000 (0%)         0.0          0
    (reset)       neck     21.000    0.0 (0%)   6.000 (10%)    6.000 (75%)         0.0          0
    (reset)       jaw      21.000    0.0 (0%)    0.000 (0%)     0.000 (0%)         0.0          0

    """

  with_files(skip_rig, show_of(["wakes", "roar", "speech", "takes flight"]), () => {
    expect run_command("rig show --rate 1 --skip roar --scenes") == CommandResult { stdout }
  })
}

test "each name is listed once, in the order given, with all of its time" with scenarios {
  stdout = """
    PASS: rest 15 s between shows, for up to 94.73 shows an hour.
    The show lasts 23.000 s.
    Skipped: takes flight (8.000 s).
    Skipped: lunge (8.000 s).
    Service is first due on jaw, after 6250 shows.

    joint  peak deg/s       peak Nm        RMS Nm  travel deg  reversals  rest s  shows to service
    neck   16.0 (18%)  20.982 (35%)  9.879 (124%)        80.0          4      15             12500
    jaw     10.0 (9%)   3.000 (38%)  1.979 (124%)        92.0          8      13              6250

    most wear  joint  starts s           by  plays to service
    roar       jaw       6.000  4 reversals             12500
    speech     jaw      14.000  4 reversals             12500

    """

  input = show_of(["wakes", "lunge", "roar", "lunge", "takes flight", "speech"])
  command = "rig - --rate 1 --skip 'takes flight' --skip lunge --skip 'takes flight' --top 2"
  with_files(skip_rig, "", () => {
    expect run_command(command, input: input) == CommandResult { stdout }
  })
}

test "scenes of one name become one when what's between them is skipped" with scenarios {
  stdout = """
    PASS: rest 9 s between shows, for up to 183.05 shows an hour.
    The show lasts 10.667 s.
    Skipped: roar (5.333 s).
    Skipped: wakes (4.000 s).
    Service is first due on jaw, after 6250 shows.

    joint  peak deg/s      peak Nm        RMS Nm  travel deg  reversals  rest s  shows to service
    neck     0.0 (0%)  6.000 (10%)   6.000 (75%)         0.0          0       0                 -
    jaw    12.0 (10%)  3.000 (38%)  2.122 (133%)        64.0          8       9              6250

    most wear  joint  starts s           by  plays to service
    speech     jaw       0.000  8 reversals              6250

    scene    joint  starts s  peak deg/s      peak Nm        RMS Nm  travel deg  reversals
    speech   neck      0.000    0.0 (0%)  6.000 (10%)   6.000 (75%)         0.0          0
    speech   jaw       0.000  12.0 (10%)  3.000 (38%)  2.268 (142%)        64.0          8
    (reset)  neck      9.333    0.0 (0%)  6.000 (10%)   6.000 (75%)         0.0          0
    (reset)  jaw       9.333    0.0 (0%)   0.000 (0%)    0.000 (0%)         0.0          0

    """

  with_files(skip_rig, show_of(["wakes", "speech", "roar", "speech"]), () => {
    expect run_command("rig show --rate 1.5 --skip roar --skip wakes --scenes")
      == CommandResult { stdout }
  })
}

test "a jump across a skipped scene is a move of the shorter show" with scenarios {
  with_files(skip_rig, "scene,neck,jaw\nshut,0,0\nopens,0,70\ngapes,0,140\nshuts,0,70", () => {
    expect run_command("rig show --rate 1").exit_code == 0
    expect summary_of("rig show --rate 1 --skip opens").1[..2] == [
      "FAIL: no rest makes this show safe.",
      "  jaw exceeds its peak speed at 1.000 s, in gapes. Peak deg/s 140.0 (117%).",
    ]
  })
}

test "the jump counts in the next scene's figures, and in its joint's travel" with scenarios {
  show_text = "scene,neck,jaw\nshut,0,0\nopens,0,70\ngapes,0,140\ngapes,0,140\nshuts,0,70\n"
  stdout = """
    FAIL: no rest makes this show safe.
      jaw exceeds its peak speed at 1.000 s, in gapes. Peak deg/s 140.0 (117%).
    The show lasts 6.000 s.
    Skipped: opens (1.000 s).
    Service is first due on jaw, after 3571 shows.

    joint    peak deg/s      peak Nm        RMS Nm  travel deg  reversals  rest s  shows to service
    neck       0.0 (0%)  6.000 (10%)   6.000 (50%)         0.0          0       0                 -
    jaw    140.0 (117%)  3.000 (38%)  2.122 (133%)       280.0          2    FAIL              3571

    """

  with_files(dragon_rig, show_text, () => {
    expect run_command("rig show --rate 1 --skip opens --top 0")
      == CommandResult { exit_code: 1, stdout }
  })
}

test "a skipped scene's overloads don't count, but the others' still do" with scenarios {
  stdout = """
    FAIL: no rest makes this show safe.
      jaw exceeds its peak speed at 7.000 s, in snap. Peak deg/s 130.0 (109%).
    The show lasts 19.000 s.
    Skipped: lunge (4.000 s).
    Service is first due on jaw, after 3424 shows.

    joint    peak deg/s       peak Nm        RMS Nm  travel deg  reversals  rest s  shows to service
    neck       2.0 (3%)  15.397 (26%)   7.323 (92%)         8.0          2       0             25000
    jaw    130.0 (109%)   3.000 (38%)  1.686 (106%)       292.0          6    FAIL              3424

    most wear  joint  starts s           by  plays to service
    snap       jaw       6.000    260.0 deg              3846
    speech     jaw      10.000  4 reversals             12500
    wakes      neck      0.000  2 reversals             25000

    """

  with_files(skip_rig, show_of(["wakes", "lunge", "snap", "speech"]), () => {
    expect run_command("rig show --rate 1 --skip lunge") == CommandResult { exit_code: 1, stdout }
  })
}

test "a planned rest is checked against the shorter show's heat" with scenarios {
  stdout = """
    FAIL: rest 5 s is too short. The least is 46 s.
      neck overheats in show 2.
    The show lasts 24.000 s.
    Skipped: speech (7.000 s).
    Service is first due on neck, after 8333 shows.

    joint  peak deg/s       peak Nm         RMS Nm  travel deg  reversals  rest s  shows to service
    neck   16.0 (18%)  20.982 (35%)  11.017 (138%)       114.0          6      46              8333
    jaw     10.0 (9%)   3.000 (38%)    1.500 (94%)        60.0          4       0             12500

    heat  hottest in  first show  all day
    neck  roar               73%     172%

    most wear     joint  starts s           by  plays to service
    roar          jaw      14.000  4 reversals             12500
    wakes         neck      0.000  2 reversals             25000
    takes flight  neck      6.000  2 reversals             25000

    """

  rig_text = heat_rig.replace("3,10,60", "3,8,60").replace(",30\n", ",60\n")
  with_files(rig_text, show_of(["wakes", "takes flight", "roar", "speech"]), () => {
    expect run_command("rig show --rate 1 --skip speech --rest 5")
      == CommandResult { exit_code: 1, stdout }
  })
}

test "any name that a row has can be skipped, but the added frames stay" with scenarios {
  name = each("(reset)", "-intro-", "sleep, snoring", "réveil", "\u{1b}[2J")
  with_files(skip_rig, show_of([name, "roar", name]), () => {
    shorter = run_command("rig - --rate 1 --scenes", input: show_of(["roar"])).stdout
    line = "Skipped: {replace_control_chars(name)} (2.000 s).\n"
    expect run_command("rig show --rate 1 --scenes --skip '{name}'")
      == CommandResult { stdout: shorter.replace("Service is", "{line}Service is") }
  })
}

test "a name that no row has is refused" with scenarios {
  name = each("Roar", "roa", "roar ", "roar,wakes", "", "(reset)", "scene", "--scenes")
  others = each("", "--skip wakes", "--skip wakes --skip roar")
  with_files(skip_rig, show_of(["wakes", "roar"]), () => {
    expect run_command("rig show --rate 1 {others} --skip '{name}'")
      == refusal("show: there's no scene \"{name}\" to skip")
    expect run_command("rig - --rate 1 --skip '{name}' {others}", input: each("", show_of([])))
      == refusal("-: there's no scene \"{name}\" to skip")
  })
}

test "skipping every scene is refused" with scenarios {
  with_files(skip_rig, show_of(["wakes", "roar"]), () => {
    expect run_command("rig show --rate 1 --skip roar --skip wakes")
      == refusal("show: can't skip every scene")
  })
}

test "a bad line is refused with its number, in a skipped scene or after one" with scenarios {
  with_files(skip_rig, "{show_of(["wakes", "roar"])}{each("roar", "bow")},1", () => {
    expect run_command("rig show --rate 1 --skip roar {each("", "--skip Roar")}")
      == refusal("show: expected 3 cells, but found 2, on line 16")
  })
}

test "an angle that can't be read exactly is refused, even in a skipped scene" with scenarios {
  input = "scene,neck,jaw\nwakes,0,0\nroar,1,0.0005\nwakes,0,0\n"
  with_files(dragon_rig, "", () => {
    expect run_command("rig - --rate 1 --skip roar", input: input) == refusal(
      "-: jaw must be -500000 to 500000 degrees, with at most 3 decimal places, on line 3"
    )
  })
}
