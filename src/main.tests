// These tests run the real main on a simulated machine.
import server/scenarios { CommandResult, check_all_or_nothing, read_file, run_command }

fn with_tool(scene: fn()) {
  scenarios.run(main, autostart: false, files: [("old.svg", "an older picture")], scene)
}

test "the same options give the same file, printed or saved" with scenarios {
  with_tool(() => {
    printed = run_command("--size 32 --seed 5 -m 9").stdout
    expect printed.starts_with("<svg ") and printed.ends_with("</svg>\n")

    saving = run_command("--size 32 --seed 5 -m 9 -o old.svg")
    expect saving.exit_code == 0 and saving.stdout == ""
    expect read_file("old.svg") == printed
    expect run_command("--size 32 --seed 6 -m 9").stdout != printed
  })
}

test "a color with no weight isn't used" with scenarios {
  with_tool(() => {
    picture = run_command("--size 32 -c 111,222,333,444 -w 0,1,0,1").stdout
    expect picture.contains("#222222") and picture.contains("#444444")
    expect not picture.contains("#111111") and not picture.contains("#333333")
  })
}

test "a tile that's smaller than the minimum area is one blob" with scenarios {
  with_tool(() => {
    expect run_command("--size {each(1, 2, 3, 16)} -m 1000").stdout.count("<path") == 1
  })
}

test "a bad option is refused by name, and nothing is saved" with scenarios {
  (name, value) = each(
    ("--size", "0"),
    ("--size", "65536"),
    ("--seed", "-1"),
    ("--min-area", "-1"),
    ("--colors", "red,red,tan,black"),
    ("--weights", "0,0,0,0"),
  )
  with_tool(() => {
    refusal = run_command("{name} {value} -o old.svg")
    expect refusal.exit_code == 2 and refusal.stdout == "" and refusal.stderr.contains(name)
    expect read_file("old.svg") == "an older picture"
  })
}

test "a picture that can't be saved is reported" with scenarios {
  with_tool(() => {
    expect run_command("--size 8 -o nowhere/a.svg") == CommandResult {
      exit_code: 1,
      stderr: "camo: couldn't write the picture: \"nowhere/a.svg\": no such file or folder\n",
    }
  })
}

test "whatever fails, the file is the old picture or the new one" with scenarios {
  with_tool(() => check_all_or_nothing("--size 8 -o old.svg"))
}
