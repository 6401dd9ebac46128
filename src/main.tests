// These tests run the real main on a simulated machine.
import server/scenarios { CommandResult, check_all_or_nothing, read_file, run_command }
import ./read_back {
  areas_in, color_at_each_pixel, expect_true_report, fill_of, path_at_each_pixel, paths_in,
}
import ./samples { flood_fill, merge_slowly }
import ./viewer { View }

fn with_tool(scene: fn()) {
  scenarios.run(main, autostart: false, files: [("old.svg", "an older picture")], scene)
}

test "the same options give the same file, printed or saved" with scenarios {
  with_tool(() => {
    printed = run_command("--size 32 --seed 5 -m 9").stdout
    expect printed.starts_with("<svg ") and printed.ends_with("</svg>\n")

    saving = run_command("--size 32 --seed 5 -m 9 -o old.svg")
    expect saving.exit_code == 0 and saving.stdout == ""
    expect read_file("old.svg") == printed
    expect run_command("--size 32 --seed 6 -m 9").stdout != printed
  })
}

test "a color with no weight isn't used" with scenarios {
  with_tool(() => {
    picture = run_command("--size 32 -c 111,222,333,444 -w 0,1,0,1").stdout
    expect picture.contains("#222222") and picture.contains("#444444")
    expect not picture.contains("#111111") and not picture.contains("#333333")
  })
}

test "the report gives the weights that were asked for" with scenarios {
  with_tool(() => {
    rows = run_command("--size 16 -m 60 -w 5,2,1,0").stderr.lines()[1..5].map(row => "{row}")
    expect rows.map(row => row.last_bytes(6)) == [" 62.5%", " 25.0%", " 12.5%", "  0.0%"]
  })
}

test "the report rounds an exact half up, and anything less down" with scenarios {
  (options, line) = each(
    ("--size 20 -w 28.75,18.75,26.25,26.25", "#23241f   28.8%   28.8%"),
    ("--size 10 -c tan,black,tan,olive -w 20,15,3,42", "#d2b48c   29.0%   28.8%"),
    ("--size 20 -w 28.7499,18.7501,26.25,26.25", "#23241f   28.8%   28.7%"),
  )
  with_tool(() => {
    run = run_command("{options} -m 0 -o tile.svg")
    expect run.exit_code == 0 and run.stdout == "" and run.stderr.lines()[1] == line
  })
}

test "a tile that's smaller than the minimum area is one blob" with scenarios {
  with_tool(() => {
    size = each("1", "2", "3", "16", "1x40", "40x2")
    expect paths_in(run_command("--size {size} -m 1000").stdout).size == 1
  })
}

test "the default minimum area is a thousandth of the tile, rounded up" {
  sides: List<extent.Side> = [1, 31, 32, 100, 512, 65_535]
  expect sides.map(side => default_min_area(Extent.square(side), Extent.square(side)))
    == [1, 1, 2, 10, 263, 4_294_837]
}

test "the default minimum area goes by the scale, unless the tile is smaller" {
  sheet = Extent { width: 2440, height: 1220 }
  expect default_min_area(sheet, Extent { width: 600, height: 300 }) == 180
  expect default_min_area(sheet, Extent { width: 5000, height: 201 }) == 1005
  expect default_min_area(sheet, Extent.square(5000)) == 2977
}

test "spelling out the defaults changes nothing" with scenarios {
  (short, long) = each(
    ("--size 40", "--size 40x40 --scale 40x40 --repeat both -m 2"),
    ("--size 90x50", "--size 90x50 --scale 50 -m 3"),
    ("--size 50x90", "--size 50x90 --scale 50 -m 3"),
    ("--size 70 --scale 60x30", "--size 70 --scale 60x30 -m 2"),
  )
  with_tool(() => {
    run = run_command(short)
    expect run.exit_code == 0 and run == run_command(long)
  })
}

test "the default minimum area applies when none is given" with scenarios {
  (side, min_area) = each((32, 2), (100, 10), (101, 11))
  with_tool(() => {
    picture = run_command("--size {side}").stdout
    expect picture == run_command("--size {side} -m {min_area}").stdout

    // At these sizes, a minimum that's one pixel off would show.
    expect picture != run_command("--size {side} -m {min_area - 1}").stdout
    expect picture != run_command("--size {side} -m {min_area + 1}").stdout
  })
}

test "a bad option is refused by name, and nothing is saved" with scenarios {
  (name, value) = each(
    ("--size", "0"),
    ("--size", "65536"),
    ("--size", "512x0"),
    ("--scale", "0"),
    ("--scale", "5x65536"),
    ("--repeat", "sideways"),
    ("--pixel-size", "2"),
    ("--pixel-size", "-1mm"),
    ("--seed", "-1"),
    ("--min-area", "-1"),
    ("--colors", "tan,black,tan"),
    ("--colors", "tan,tan,tan,tan,tan"),
    ("--colors", "tan,black,tan,#00000080"),
    ("--colors", "tan,black,tan,#d2b48c80"),
    ("--weights", "0,0,0,0"),
  )
  with_tool(() => {
    refusal = run_command("{name} {value} -o old.svg")
    expect refusal.exit_code == 2 and refusal.stdout == "" and refusal.stderr.contains(name)
    expect read_file("old.svg") == "an older picture"
  })
}

test "a picture that can't be saved is reported" with scenarios {
  with_tool(() => {
    expect run_command("--size 8 -o nowhere/a.svg") == CommandResult {
      exit_code: 1,
      stderr: "camo: couldn't write the picture: \"nowhere/a.svg\": no such file or folder\n",
    }
  })
}

test "whatever fails, the file is the old picture or the new one" with scenarios {
  with_tool(() => check_all_or_nothing("--size 8 -o old.svg"))
}

test "the picture keeps the rules when it's read back, and the report is true" with scenarios {
  (size, scale) = each((Extent.square(30), "30"), (Extent { width: 33, height: 13 }, "40x20"))
  colors = ["#111111", "#222222", "#333333", "#444444"]
  (seed, min_area, repeat) = (each(1, 2, 3), each(0, 6, 70), each(Repeat.all))
  (written, weights) = each(("1,1,1,1", [1, 1, 1, 1]), ("9,1,4,0.5", [18, 2, 8, 1]))
  with_tool(() => {
    shape = "--size {size} --scale {scale} --repeat {repeat}"
    run = run_command("{shape} --seed {seed} -m {min_area} -w {written} -c 111,222,333,444")
    color_at = color_at_each_pixel(run.stdout, size, colors)

    // So each path is one whole patch of its color, and touches no other path of that color.
    expect path_at_each_pixel(run.stdout, size) == flood_fill(Tile { size, repeat }, color_at)

    expect areas_in(run.stdout, size).all(area => area >= min_area)
    expect_true_report(run.stderr, run.stdout, size, colors, weights)
  })
}

test "a viewer shows every blob at the minimum area or more" with scenarios {
  with_tool(() => {
    picture = run_command("--size 32 -m 2").stdout
    view = View(picture, 1.0)
    paths = paths_in(picture)
    var shown = List.filled(paths.size, 0)
    for pixel, position in path_at_each_pixel(picture, Extent.square(32)) {
      shown[position] += Int(view.color_of_pixel(32, pixel) == fill_of(paths[position]))
    }

    expect shown.filter(area => area < 2) == []
  })
}

test "no background shows through dark paints" with scenarios {
  with_tool(() => {
    picture = run_command("--size 32 -c 101010,181818,202020,141414").stdout
    expect View(picture, 1.0).count_leaks(Extent.square(32)) == 0
  })
}

test "a woodland tile that's pasted after a snow tile looks as it does alone" with scenarios {
  with_tool(() => {
    snow = run_command("--size 16 --seed 7 -c white,gray,white,black").stdout
    woodland = run_command("--size 16").stdout
    expect View.pasted_after(snow, woodland, 1.0) == View(woodland, 1.0)
  })
}

test "weights give the same picture as whole numbers and as fractions" with scenarios {
  with_tool(() => {
    whole = run_command("--size 75 --seed 3 -w 4,3,2,1")
    fractions = run_command("--size 75 --seed 3 -w 0.4,0.3,0.2,0.1")
    expect fractions.stderr == whole.stderr
    expect fractions == whole
  })
}

test "with no minimum, no pixel's color depends on which edges touch" with scenarios {
  with_tool(() => {
    both = View(run_command("--size 20 -m 0").stdout, 1.0)
    other =
      View(run_command("--size 20 -m 0 --repeat {each("across", "down", "none")}").stdout, 1.0)
    for pixel in 0..400 {
      expect other.color_of_pixel(20, pixel) == both.color_of_pixel(20, pixel)
    }
  })
}

// Spells out a whole file from its summary. That has the tile's size and the id on its first line,
// and then a line with each path's color and data.
fn svg_file(summary: Str) -> Text {
  lines = summary.lines()
  [width, "by", height, id] = lines[0].words().list() else panic("not a heading: {lines[0]}")
  tags = lines[1..].map(line => {
    (color, some(data)) = line.cut(' ') else panic("no data: {line}")
    "<path fill=\"{color}\" stroke=\"{color}\" vector-effect=\"non-scaling-stroke\" d=\"{data}\"/>"
  })

  """
    <svg xmlns="http://www.w3.org/2000/svg" xmlns:xlink="http://www.w3.org/1999/xlink" width="{width}" height="{height}" viewBox="0 0 {width}0 {height}0" stroke-linejoin="round" stroke-width="0">
    <use xlink:href="#{id}" stroke-width="1" shape-rendering="crispEdges"/>
    <g id="{id}">
    {tags.join("\n")}
    </g>
    </svg>

    """
}

test "blobs are found and merged by the edges that touch" with scenarios {
  with_tool(() => {
    both = run_command("--size 5x5 --scale 5 --repeat both --seed 7 -m 3").stdout
    expect both == svg_file("""
      5 by 5 blobs-2891e97c
      #5e4631 M0 0l14 0 0 5 1 4 1 6 0 10 -1 6 -1 4 0 15 -14 0zM50 5l0 20 -5 -5 -5 0 0 -5z
      #23241f M14 0l36 0 0 5 -10 10 0 5 -5 0 -4 5 -1 10 0 10 5 4 10 1 -31 0 0 -15 1 -4 1 -6 0 -10 -1 -6 -1 -4z
      #ab9e73 M35 20l10 0 5 5 0 5 -5 0 -10 10 -5 0 0 -5 1 -10z
      #55683c M45 30l5 0 0 20 -5 0 -10 -1 -5 -4 0 -5 5 0z
      """)

    across = run_command("--size 5 --repeat across --seed 7 -m 3").stdout
    expect across == svg_file("""
      5 by 5 blobs-f82876d9
      #ab9e73 M0 0l20 0 0 5 -5 5 -3 5 -3 10 -4 5 -5 0zM40 0l10 0 0 30 -5 0 -10 10 -5 0 0 -5 1 -10 4 -3 10 -4 1 -3 -1 -5 -5 -5z
      #23241f M20 0l20 0 0 5 5 5 1 5 -1 3 -10 4 -4 3 -1 10 0 15 -30 0 0 -20 5 0 4 -5 3 -10 3 -5 5 -5z
      #55683c M45 30l5 0 0 20 -20 0 0 -10 5 0z
      """)

    down = run_command("--size 5 --repeat down --seed 7 -m 3").stdout
    expect down == svg_file("""
      5 by 5 blobs-8efe41c5
      #5e4631 M0 0l14 0 0 5 1 4 1 6 0 10 -1 6 -1 4 0 15 -14 0z
      #23241f M14 0l36 0 0 20 -5 0 -10 1 -4 4 -1 10 0 10 5 4 10 1 -31 0 0 -15 1 -4 1 -6 0 -10 -1 -6 -1 -4z
      #ab9e73 M35 21l10 -1 5 0 0 10 -5 0 -10 10 -5 0 0 -5 1 -10z
      #55683c M45 30l5 0 0 20 -5 0 -10 -1 -5 -4 0 -5 5 0z
      """)

    neither = run_command("--size 5 --repeat none --seed 7 -m 3").stdout
    expect neither == svg_file("""
      5 by 5 blobs-fdc33c53
      #ab9e73 M0 0l20 0 0 5 -5 5 -3 5 -3 10 -4 5 -5 0z
      #23241f M20 0l30 0 0 20 -5 0 -10 1 -4 4 -1 10 0 15 -30 0 0 -20 5 0 4 -5 3 -10 3 -5 5 -5z
      #ab9e73 M35 21l10 -1 5 0 0 10 -5 0 -10 10 -5 0 0 -5 1 -10z
      #55683c M45 30l5 0 0 20 -20 0 0 -10 5 0z
      """)
  })
}

test "smoothing across a join moves no pixel to another blob" with scenarios {
  (options, blob_count, rows) = each(
    ("--size 5x5 --scale 5 --repeat both --seed 7 -m 3", 4, "01111 00110 00122 01123 01133"),
    ("--size 5 --repeat across --seed 7 -m 3", 3, "00110 01111 01100 11102 11122"),
    ("--size 5 --repeat down --seed 7 -m 3", 4, "01111 00111 00122 01123 01133"),
    (
      "-c tan,black,olive,tan --size 5 --repeat both --seed 1 -w 1,1,1,0 -m 3",
      4,
      "00100 00111 20122 30002 30103",
    ),
  )
  with_tool(() => {
    run = run_command("{options} -o tile.svg")
    expect run.exit_code == 0 and run.stdout == ""
    expect run.stderr.contains("{blob_count} blobs, the smallest of 3 pixels")

    picture = read_file("tile.svg") else panic("nothing was saved")
    expect path_at_each_pixel(picture, Extent.square(5))
      == rows.replace(" ", "").bytes.map(digit => Int(digit - '0'))
  })
}

test "a pixel size changes the picture's width and height, and nothing else" with scenarios {
  (shape, pixel_size, in_pixels, in_units) = each(
    ("--size 30x20", "0.25cm", `width="30" height="20"`, `width="7.5cm" height="5cm"`),
    (
      "--size 5 --repeat none --seed 7 -m 3",
      "2cm",
      `width="5" height="5"`,
      `width="10cm" height="10cm"`,
    ),
  )
  with_tool(() => {
    plain = run_command(shape)
    stdout = plain.stdout.replace(in_pixels, in_units)
    expect plain.exit_code == 0 and stdout != plain.stdout
    expect run_command("{shape} --pixel-size {pixel_size}") == CommandResult { ..plain, stdout }
  })
}

test "a strip that's smaller than its scale and its minimum is one blob" with scenarios {
  with_tool(() => {
    run = run_command("--size 7x1 --scale 900 --repeat none --pixel-size 0.1in -m 99 -w 1,0,0,0")
    expect run.stdout == """
      <svg xmlns="http://www.w3.org/2000/svg" xmlns:xlink="http://www.w3.org/1999/xlink" width="0.7in" height="0.1in" viewBox="0 0 70 10" stroke-linejoin="round" stroke-width="0">
      <use xlink:href="#blobs-4b5e688c" stroke-width="1" shape-rendering="crispEdges"/>
      <g id="blobs-4b5e688c">
      <path fill="#23241f" stroke="#23241f" vector-effect="non-scaling-stroke" d="M0 0l70 0 0 10 -70 0z"/>
      </g>
      </svg>

      """
  })
}

test "other colors give another id, which is the paths' CRC-32" with scenarios {
  with_tool(() => {
    shape = "--size 5 --repeat none --seed 7 -m 3"
    repainted = run_command(shape).stdout
      .replace("#23241f", "#101010")
      .replace("#55683c", "#202020")
      .replace("#ab9e73", "#141414")
    run = run_command("{shape} -c 101010,181818,202020,141414")
    expect run.exit_code == 0 and run.stdout == repainted.replace("fdc33c53", "437ffaa3")
  })
}

test "an id keeps its leading zero" with scenarios {
  with_tool(() => {
    run = run_command("--size 4x3 --repeat none --seed 29 -m 3")
    expect run.exit_code == 0
    expect run.stdout == svg_file("""
      4 by 3 blobs-07699d34
      #5e4631 M0 0l40 0 0 30 -40 0z
      """)
  })
}

test "a color that's named twice still has a weight for each band" with scenarios {
  with_tool(() => {
    refusal = run_command("-c tan,black,tan,olive -w 2,1,1")
    expect refusal.exit_code == 2 and refusal.stdout == "" and refusal.stderr.contains("--weights")
  })
}

test "the help and the message for a bad list say that colors may repeat" with scenarios {
  with_tool(() => {
    expect run_command("--help").stdout.contains("which may repeat")
    expect run_command("-c tan,black,tan").stderr.contains("which may repeat")
  })
}

test "bands of one color that touch are one blob" with scenarios {
  with_tool(() => {
    shape = "--size 12x2 --scale 120 --repeat none --seed 1"
    run = run_command("{shape} -c white,gray,white,black -w 1,1,1,1 -m 0")
    expect run.exit_code == 0 and run.stderr.contains("50.0%")
    expect run.stdout == svg_file("""
      12 by 2 blobs-bd8e09d5
      #ffffff M0 0l20 0 0 5 -10 10 0 5 -10 0z
      #808080 M20 0l10 0 0 5 5 5 5 0 0 10 -30 0 0 -5 10 -10z
      #ffffff M30 0l10 0 0 10 -5 0 -5 -5z
      #000000 M40 0l20 0 0 10 -20 0z
      #808080 M60 0l10 0 0 5 -5 5 -5 0z
      #ffffff M70 0l20 0 0 5 10 10 0 5 -40 0 0 -10 5 0 5 -5z
      #000000 M90 0l30 0 0 10 -5 0 -5 5 0 5 -10 0 0 -5 -10 -10z
      #ffffff M40 10l10 0 0 10 -10 0z
      #808080 M50 10l10 0 0 10 -10 0z
      #ffffff M115 10l5 0 0 10 -10 0 0 -5z
      """)
  })
}

test "a patch is measured whole, though it spans two bands of its color" with scenarios {
  with_tool(() => {
    shape = "--size 12x3 --scale 60 --repeat none --seed 7"
    run = run_command("{shape} -c red,tan,blue,#F00 -w 1,1,1,1 -m 3")
    expect run.exit_code == 0 and run.stderr.contains("50.0%")
    expect run.stdout == svg_file("""
      12 by 3 blobs-ef677f29
      #ff0000 M0 0l10 0 0 5 5 5 4 5 1 10 0 5 -20 0z
      #0000ff M10 0l30 0 0 30 -20 0 0 -5 -1 -10 -4 -5 -5 -5z
      #ff0000 M40 0l30 0 0 30 -30 0z
      #0000ff M70 0l10 0 0 30 -10 0z
      #d2b48c M80 0l30 0 0 5 -1 10 -4 5 -5 5 0 5 -20 0z
      #ff0000 M110 0l10 0 0 30 -20 0 0 -5 5 -5 4 -5 1 -10z
      """)
  })
}

test "two colors can take turns" with scenarios {
  with_tool(() => {
    shape = "--size 8x1 --scale 100 --repeat none --seed 5"
    run = run_command("{shape} -c black,tan,black,tan -w 1,1,1,1 -m 0")
    expect run.exit_code == 0 and run.stderr.contains("50.0%")
    expect run.stdout == svg_file("""
      8 by 1 blobs-98cece1b
      #000000 M0 0l20 0 0 10 -20 0z
      #d2b48c M20 0l20 0 0 10 -20 0z
      #000000 M40 0l20 0 0 10 -20 0z
      #d2b48c M60 0l20 0 0 10 -20 0z
      """)
  })
}

test "a color that's named again with no weight changes no blob" with scenarios {
  with_tool(() => {
    shape = "--size 5 --repeat both --seed 1"
    run = run_command("{shape} -c tan,black,olive,tan -w 1,1,1,0 -m 3")
    expect run.exit_code == 0 and run.stderr.contains("33.3%")
    expect run.stdout == svg_file("""
      5 by 5 blobs-85362d35
      #000000 M0 0l23 0 -1 5 -1 10 0 10 4 5 10 0 5 5 0 10 5 4 5 -1 0 2 -19 0 -2 -5 -4 -1 -1 1 -1 5 -23 0 0 -2 5 -1 4 -2 1 -10 0 -10 -5 -5 -5 0zM31 0l19 0 0 15 -5 -4 -10 -3 -2 -3z
      #808000 M23 0l8 0 2 5 2 3 10 3 5 4 0 5 -5 0 -10 1 -5 4 0 5 -5 0 -4 -5 0 -10 1 -10zM25 44l4 1 2 5 -8 0 1 -5z
      #d2b48c M45 20l5 0 0 15 -5 5 -5 0 0 -5 -5 -5 -5 0 0 -5 5 -4zM0 20l5 0 5 5 0 5 -5 0 -5 5z
      #808000 M50 35l0 13 -5 1 -5 -4 0 -5 5 0zM5 30l5 0 0 5 -1 10 -4 2 -5 1 0 -13z
      """)
  })
}

test "one color named four times is one blob" with scenarios {
  with_tool(() => {
    shape = "--size 6x4 --repeat across --seed 1"
    run = run_command("{shape} -c olive,808000,olive,olive -w 0,0,1,0 -m 5")
    expect run.exit_code == 0 and run.stderr.contains("100.0%")
    expect run.stdout == svg_file("""
      6 by 4 blobs-7e01769b
      #808000 M0 0l60 0 0 40 -60 0z
      """)
  })
}

// Every way that four bands can share colors, with a digit for the color of each band.
const sharings: List<Text> = [
  "0000", "0001", "0010", "0100", "0111", "0011", "0101", "0110", "0012", "0102", "0120", "0112",
  "0121", "0122", "0123",
]

test "however colors repeat, the picture and the report match a slow model" with scenarios {
  color_of_band = each(sharings).bytes.map(digit => bands.Band(Int(digit - '0')))
  (min_area, repeat) = each((0, Repeat.across), (4, Repeat.both), (15, Repeat.neither))
  colors: List<Str> = ["#333333", "#111111", "#444444", "#222222"]
  weights = [3, 1, 5, 2]
  size = Extent { width: 16, height: 11 }
  with_tool(() => {
    shape = "--size {size} --scale 24 --repeat {repeat} -w 3,1,5,2"
    unmerged = run_command("{shape} -m 0 -c {colors.join(",")}").stdout
    painted = color_at_each_pixel(unmerged, size, colors).map(band => color_of_band[band])
    color_at = merge_slowly(Tile { size, repeat }, painted, min_area)
    blob_at = flood_fill(Tile { size, repeat }, color_at)

    named = color_of_band.map(color => colors[color]).join(",")
    run = run_command("{shape} -m {min_area} -c {named}")
    expect color_at_each_pixel(run.stdout, size, colors) == color_at
    expect path_at_each_pixel(run.stdout, size) == blob_at

    var sums = List.filled(Set.of(color_of_band).size, 0)
    for band, color in color_of_band { sums[color] += weights[band] }
    expect_true_report(run.stderr, run.stdout, size, colors[..sums.size], sums)
  })
}
