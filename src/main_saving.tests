// Printing the picture, or saving it to a file.
import server/scenarios { CommandResult, check_all_or_nothing, read_file, run_command }
import ./main { with_tool }

test "the same options give the same file, printed or saved" with scenarios {
  with_tool(() => {
    printed = run_command("--size 32 --seed 5 -m 9").stdout
    expect printed.starts_with("<svg ") and printed.ends_with("</svg>\n")

    saving = run_command("--size 32 --seed 5 -m 9 -o old.svg")
    expect saving.exit_code == 0 and saving.stdout == ""
    expect read_file("old.svg") == printed
    expect run_command("--size 32 --seed 6 -m 9").stdout != printed
  })
}

test "a picture that can't be saved is reported" with scenarios {
  with_tool(() => {
    expect run_command("--size 8 -o nowhere/a.svg") == CommandResult {
      exit_code: 1,
      stderr: "camo: couldn't write the picture: \"nowhere/a.svg\": no such file or folder\n",
    }
  })
}

test "whatever fails, the file is the old picture or the new one" with scenarios {
  with_tool(() => check_all_or_nothing("--size 8 -o old.svg"))
}
