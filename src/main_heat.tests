// Runs the command on rigs that have time constants.
import server/scenarios { CommandResult, run_command, write_file }
import ./main { refusal, verdict_of, with_files }
import ./samples { heat_rig, heat_show, rig_header }

test "the heat table follows the joints' table" with scenarios {
  stdout = """
    PASS: rest 7 s between shows, for up to 156.52 shows an hour.
    The show lasts 16.000 s.
    Service is first due on neck, after 12500 shows.

    joint  peak deg/s       peak Nm         RMS Nm  travel deg  reversals  rest s  shows to service
    neck   16.0 (18%)  19.586 (33%)  10.587 (106%)        80.0          2       7             12500
    jaw     10.0 (9%)   3.000 (38%)   1.838 (115%)        60.0          4       6             12500

    heat  hottest in  first show  all day
    neck  roar               54%      99%

    most wear  joint  starts s           by  plays to service
    roar       jaw       4.000  4 reversals             12500
    wakes      neck      0.000   1 reversal             50000
    sleeps     neck     10.000      4.0 deg            250000

    """

  with_files(heat_rig, heat_show, () => {
    expect run_command("rig show --rate 1") == CommandResult { stdout }
  })
}

test "a longer rest makes the day cooler" with scenarios {
  stdout = """
    PASS: rest 60 s is enough, for up to 47.36 shows an hour. The least is 7 s.
    The show lasts 16.000 s.
    Service is first due on neck, after 12500 shows.

    joint  peak deg/s       peak Nm         RMS Nm  travel deg  reversals  rest s  shows to service
    neck   16.0 (18%)  19.586 (33%)  10.587 (106%)        80.0          2       7             12500
    jaw     10.0 (9%)   3.000 (38%)   1.838 (115%)        60.0          4       6             12500

    heat  hottest in  first show  all day
    neck  roar               54%      59%

    """

  with_files(heat_rig, "", () => {
    expect run_command("rig - --rate 1 --rest 60 --top 0", input: heat_show)
      == CommandResult { stdout }
  })
}

test "a short rest gives the show that overheats, and how hot the day gets" with scenarios {
  stdout = """
    FAIL: rest 3 s is too short. The least is 7 s.
      neck overheats in show 4.
      jaw averages more than its continuous rating.
    The show lasts 16.000 s.
    Service is first due on neck, after 12500 shows.

    joint  peak deg/s       peak Nm         RMS Nm  travel deg  reversals  rest s  shows to service
    neck   16.0 (18%)  19.586 (33%)  10.587 (106%)        80.0          2       7             12500
    jaw     10.0 (9%)   3.000 (38%)   1.838 (115%)        60.0          4       6             12500

    heat  hottest in  first show  all day
    neck  roar               54%     112%

    """

  with_files(heat_rig, heat_show, () => {
    expect run_command("rig show --rate 1 --rest 3 --top 0")
      == CommandResult { exit_code: 1, stdout }
  })
}

test "a show that no rest makes safe has no heat for the day" with scenarios {
  stdout = """
    FAIL: no rest makes this show safe.
      jaw exceeds its peak speed at 4.000 s, in roar. Peak deg/s 10.0 (112%).
      neck overheats at 4.000 s, in roar, even when rested.
    The show lasts 16.000 s.
    Service is first due on neck, after 12500 shows.

    joint   peak deg/s       peak Nm         RMS Nm  travel deg  reversals  rest s  shows to service
    neck    16.0 (18%)  19.586 (33%)  10.587 (106%)        80.0          2    FAIL             12500
    jaw    10.0 (112%)   3.000 (38%)   1.838 (115%)        60.0          4    FAIL             12500

    heat  hottest in  first show  all day
    neck  -                 143%        -

    """

  with_files(heat_rig.replace(",30\n", ",7.5\n").replace(",120,", ",9,"), heat_show, () => {
    expect run_command("rig show --rate 1 --rest 600 --top 0")
      == CommandResult { exit_code: 1, stdout }
  })
}

test "the first show may be the hottest, and a joint may stay at its rating" with scenarios {
  rig_text = """
    {rig_header},thermal_s
    wing,0,11,1,9,10,60,90,1000000,50000,20
    prop,0,0,5,-5,5,60,90,1000000,50000,0.25
    """

  show_text =
    "scene,wing,prop\nflap,0,7\nflap,5,7\nflap,10,7\nflap,5,7\nflap,0,7\n" + "glide,0,7\n".repeat(7)
  stdout = """
    PASS: rest 0 s between shows, for up to 514.28 shows an hour.
    The show lasts 7.000 s.
    Service is first due on wing, after 25000 shows.

    joint  peak deg/s       peak Nm        RMS Nm  travel deg  reversals  rest s  shows to service
    wing   10.0 (12%)  12.000 (20%)   5.965 (60%)        20.0          2       0             25000
    prop     0.0 (0%)    5.000 (9%)  5.000 (100%)         0.0          0       0                 -

    heat  hottest in  first show  all day
    wing  flap               84%      84%
    prop  flap              100%     100%

    """

  with_files(rig_text, show_text, () => {
    expect run_command("rig show --rate 2 --top 0") == CommandResult { stdout }
  })
}

test "a steady heat is given exactly" with scenarios {
  (load, heat) = each(("0", "0%"), ("5", "25%"), ("-10", "100%"))
  rig_text =
    "{rig_header},thermal_s\nneck,0,0,{load},{load},10,60,90,1,1,{each("0.001", "7", "100000")}"
  with_files(rig_text, "scene,neck\nwait,0\nstay,0", () => {
    outcome = run_command("rig show --rate 3 --rest {each("0", "9".repeat(400))}")
    expect outcome.exit_code == 0
    expect outcome.stdout.lines().last()?.words().list() == ["neck", "wait", heat, heat]
  })
}

test "a time constant asks for more rest than the average does" with scenarios {
  with_files(heat_rig, heat_show, () => {
    expect run_command("rig show --rate 1 --rest 7").exit_code == 0
    expect verdict_of("rig show --rate 1 --rest 6")
      == (1, ["FAIL: rest 6 s is too short. The least is 7 s.", "  neck overheats in show 7."])

    write_file("rig", heat_rig.replace(",thermal_s", "").replace(",30\n", "\n").trim_suffix(","))
    expect verdict_of("rig show --rate 1 --rest 6")
      == (0, ["PASS: rest 6 s is enough, for up to 163.63 shows an hour. The least is 6 s."])

    write_file("rig", heat_rig.replace(",30\n", ",0\n"))
    expect run_command("rig show --rate 1")
      == refusal("rig: thermal_s: must be above 0, and at most 100000, on line 2")
  })
}

test "joints that overheat when rested come last, in the rig's order" with scenarios {
  rig_text = """
    {rig_header},thermal_s
    neck,40,8,6,3,10,60,90,1000000,50000,7.5
    jaw,0,3,0,2,1.6,8,9,1000000,50000,100
    """

  with_files(rig_text, heat_show, () => {
    expect verdict_of("rig show --rate 1").1 == [
      "FAIL: no rest makes this show safe.",
      "  jaw exceeds its peak speed at 4.000 s, in roar. Peak deg/s 10.0 (112%).",
      "  jaw can't cool: its resting load uses all of its continuous rating.",
      "  neck overheats at 4.000 s, in roar, even when rested.",
      "  jaw overheats at 0.000 s, in wakes, even when rested.",
    ]
  })
}

test "a joint that's too hot at rest fails, though every frame ends cool" with scenarios {
  with_files(
    "{rig_header},thermal_s\nneck,0,0,0,11,10,60,90,1,1,0.001",
    "scene,neck\nwait,0",
    () => {
      expect verdict_of("rig show --rate 1").1 == [
        "FAIL: no rest makes this show safe.",
        "  neck can't cool: its resting load uses all of its continuous rating.",
      ]
    },
  )
}
