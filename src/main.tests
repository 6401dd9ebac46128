// These tests run the real main on a simulated machine. This file has their helpers, and the tests
// of the options. Each other topic has a main_*.tests file of its own.
import server/scenarios { read_file, run_command }

pub fn with_tool(scene: fn()) {
  scenarios.run(main, autostart: false, files: [("old.svg", "an older picture")], scene)
}

// Spells out a whole file from its summary. That has the tile's size and the id on its first line,
// and then a line with each path's color and data.
pub fn svg_file(summary: Str) -> Text {
  lines = summary.lines()
  [width, "by", height, id] = lines[0].words().list() else panic("not a heading: {lines[0]}")
  tags = lines[1..].map(line => {
    (color, some(data)) = line.cut(' ') else panic("no data: {line}")
    "<path fill=\"{color}\" stroke=\"{color}\" vector-effect=\"non-scaling-stroke\" d=\"{data}\"/>"
  })

  """
    <svg xmlns="http://www.w3.org/2000/svg" xmlns:xlink="http://www.w3.org/1999/xlink" width="{width}" height="{height}" viewBox="0 0 {width}0 {height}0" stroke-linejoin="round" stroke-width="0">
    <use xlink:href="#{id}" stroke-width="1" shape-rendering="crispEdges"/>
    <g id="{id}">
    {tags.join("\n")}
    </g>
    </svg>

    """
}

test "the default minimum area is a thousandth of the tile, rounded up" {
  sides: List<extent.Side> = [1, 31, 32, 100, 512, 65_535]
  expect sides.map(side => default_min_area(Extent.square(side), Extent.square(side)))
    == [1, 1, 2, 10, 263, 4_294_837]
}

test "the default minimum area goes by the scale, unless the tile is smaller" {
  sheet = Extent { width: 2440, height: 1220 }
  expect default_min_area(sheet, Extent { width: 600, height: 300 }) == 180
  expect default_min_area(sheet, Extent { width: 5000, height: 201 }) == 1005
  expect default_min_area(sheet, Extent.square(5000)) == 2977
}

test "the default minimum area applies when none is given" with scenarios {
  (side, min_area) = each((32, 2), (100, 10), (101, 11))
  with_tool(() => {
    picture = run_command("--size {side}").stdout
    expect picture == run_command("--size {side} -m {min_area}").stdout

    // At these sizes, a minimum that's one pixel off would show.
    expect picture != run_command("--size {side} -m {min_area - 1}").stdout
    expect picture != run_command("--size {side} -m {min_area + 1}").stdout
  })
}

test "spelling out the defaults changes nothing" with scenarios {
  (short, long) = each(
    ("--size 40", "--size 40x40 --scale 40x40 --repeat both -m 2"),
    ("--size 90x50", "--size 90x50 --scale 50 -m 3"),
    ("--size 50x90", "--size 50x90 --scale 50 -m 3"),
    ("--size 70 --scale 60x30", "--size 70 --scale 60x30 -m 2"),
  )
  with_tool(() => {
    run = run_command(short)
    expect run.exit_code == 0 and run == run_command(long)
  })
}

test "options may have signs, leading zeros, fractions and the highest seed" with scenarios {
  with_tool(() => {
    run = run_command(
      "--size +04x003 --repeat none --seed 18446744073709551615 -m 0 -w 0.4,0.3,0.2,0.1"
    )
    expect run.exit_code == 0 and run.stderr.contains("6 blobs, the smallest of 1 pixel")
    expect run.stdout == svg_file("""
      4 by 3 blobs-7cfa1aba
      #55683c M0 0l10 0 0 5 5 5 5 0 0 10 -20 0z
      #ab9e73 M10 0l10 0 0 10 -5 0 -5 -5z
      #5e4631 M20 0l20 0 0 10 -20 0z
      #23241f M20 10l20 0 0 20 -10 0 0 -5 -5 -5 -5 0z
      #23241f M0 20l20 0 0 10 -20 0z
      #5e4631 M20 20l5 0 5 5 0 5 -10 0z
      """)
  })
}

test "a bad option is refused by name, and nothing is saved" with scenarios {
  (name, value) = each(
    ("--size", "0"),
    ("--size", "65536"),
    ("--size", "512x0"),
    ("--scale", "0"),
    ("--scale", "5x65536"),
    ("--repeat", "sideways"),
    ("--pixel-size", "2"),
    ("--pixel-size", "-1mm"),
    ("--seed", "-1"),
    ("--min-area", "-1"),
    ("--colors", "tan,black,tan"),
    ("--colors", "tan,tan,tan,tan,tan"),
    ("--colors", "tan,black,tan,#00000080"),
    ("--colors", "tan,black,tan,#d2b48c80"),
    ("--weights", "0,0,0,0"),
    ("--weights", "1,1,1,1e309"),
  )
  with_tool(() => {
    refusal = run_command("{name} {value} -o old.svg")
    expect refusal.exit_code == 2 and refusal.stdout == "" and refusal.stderr.contains(name)
    expect read_file("old.svg") == "an older picture"
  })
}

test "a color that's named twice still has a weight for each band" with scenarios {
  with_tool(() => {
    refusal = run_command("-c tan,black,tan,olive -w 2,1,1")
    expect refusal.exit_code == 2 and refusal.stdout == "" and refusal.stderr.contains("--weights")
  })
}

test "the help and the message for a bad list say that colors may repeat" with scenarios {
  with_tool(() => {
    expect run_command("--help").stdout.contains("which may repeat")
    expect run_command("-c tan,black,tan").stderr.contains("which may repeat")
  })
}
