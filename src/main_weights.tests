// How the weights show in the picture and in the report.
import server/scenarios { run_command }
import ./main { with_tool }

test "a color with no weight isn't used" with scenarios {
  with_tool(() => {
    picture = run_command("--size 32 -c 111,222,333,444 -w 0,1,0,1").stdout
    expect picture.contains("#222222") and picture.contains("#444444")
    expect not picture.contains("#111111") and not picture.contains("#333333")
  })
}

test "weights give the same picture as whole numbers and as fractions" with scenarios {
  with_tool(() => {
    whole = run_command("--size 75 --seed 3 -w 4,3,2,1")
    fractions = run_command("--size 75 --seed 3 -w 0.4,0.3,0.2,0.1")
    expect fractions.stderr == whole.stderr
    expect fractions == whole
  })
}

test "the report gives the weights that were asked for" with scenarios {
  with_tool(() => {
    rows = run_command("--size 16 -m 60 -w 5,2,1,0").stderr.lines()[1..5].map(row => "{row}")
    expect rows.map(row => row.last_bytes(6)) == [" 62.5%", " 25.0%", " 12.5%", "  0.0%"]
  })
}

test "the report rounds an exact half up, and anything less down" with scenarios {
  (options, line) = each(
    ("--size 20 -w 28.75,18.75,26.25,26.25", "#23241f   28.8%   28.8%"),
    ("--size 10 -c tan,black,tan,olive -w 20,15,3,42", "#d2b48c   29.0%   28.8%"),
    ("--size 20 -w 28.7499,18.7501,26.25,26.25", "#23241f   28.8%   28.7%"),
  )
  with_tool(() => {
    run = run_command("{options} -m 0 -o tile.svg")
    expect run.exit_code == 0 and run.stdout == "" and run.stderr.lines()[1] == line
  })
}
