// Which blobs the picture has, and how they follow the minimum area and the edges that repeat.
import server/scenarios { read_file, run_command }
import ./extent { Extent }
import ./main { svg_file, with_tool }
import ./read_back {
  areas_in, color_at_each_pixel, expect_true_report, fill_of, path_at_each_pixel, paths_in,
}
import ./samples { flood_fill }
import ./tile { Repeat, Tile }
import ./viewer { View }

test "the picture keeps the rules when it's read back, and the report is true" with scenarios {
  (size, scale) = each((Extent.square(30), "30"), (Extent { width: 33, height: 13 }, "40x20"))
  colors = ["#111111", "#222222", "#333333", "#444444"]
  (seed, min_area, repeat) = (each(1, 2, 3), each(0, 6, 70), each(Repeat.all))
  (written, weights) = each(("1,1,1,1", [1, 1, 1, 1]), ("9,1,4,0.5", [18, 2, 8, 1]))
  with_tool(() => {
    shape = "--size {size} --scale {scale} --repeat {repeat}"
    run = run_command("{shape} --seed {seed} -m {min_area} -w {written} -c 111,222,333,444")
    color_at = color_at_each_pixel(run.stdout, size, colors)

    // So each path is one whole patch of its color, and touches no other path of that color.
    expect path_at_each_pixel(run.stdout, size) == flood_fill(Tile { size, repeat }, color_at)

    expect areas_in(run.stdout, size).all(area => area >= min_area)
    expect_true_report(run.stderr, run.stdout, size, colors, weights)
  })
}

test "a viewer shows every blob at the minimum area or more" with scenarios {
  with_tool(() => {
    picture = run_command("--size 32 -m 2").stdout
    view = View(picture, 1.0)
    paths = paths_in(picture)
    var shown = List.filled(paths.size, 0)
    for pixel, position in path_at_each_pixel(picture, Extent.square(32)) {
      shown[position] += Int(view.color_of_pixel(32, pixel) == fill_of(paths[position]))
    }

    expect shown.filter(area => area < 2) == []
  })
}

test "a tile that's smaller than the minimum area is one blob" with scenarios {
  with_tool(() => {
    size = each("1", "2", "3", "16", "1x40", "40x2")
    expect paths_in(run_command("--size {size} -m 1000").stdout).size == 1
  })
}

test "a strip that's smaller than its scale and its minimum is one blob" with scenarios {
  with_tool(() => {
    run = run_command("--size 7x1 --scale 900 --repeat none --pixel-size 0.1in -m 99 -w 1,0,0,0")
    expect run.stdout == """
      <svg xmlns="http://www.w3.org/2000/svg" xmlns:xlink="http://www.w3.org/1999/xlink" width="0.7in" height="0.1in" viewBox="0 0 70 10" stroke-linejoin="round" stroke-width="0">
      <use xlink:href="#blobs-4b5e688c" stroke-width="1" shape-rendering="crispEdges"/>
      <g id="blobs-4b5e688c">
      <path fill="#23241f" stroke="#23241f" vector-effect="non-scaling-stroke" d="M0 0l70 0 0 10 -70 0z"/>
      </g>
      </svg>

      """
  })
}

test "with no minimum, no pixel's color depends on which edges touch" with scenarios {
  with_tool(() => {
    both = View(run_command("--size 20 -m 0").stdout, 1.0)
    other =
      View(run_command("--size 20 -m 0 --repeat {each("across", "down", "none")}").stdout, 1.0)
    for pixel in 0..400 {
      expect other.color_of_pixel(20, pixel) == both.color_of_pixel(20, pixel)
    }
  })
}

test "blobs are found and merged by the edges that touch" with scenarios {
  with_tool(() => {
    both = run_command("--size 5x5 --scale 5 --repeat both --seed 7 -m 3").stdout
    expect both == svg_file("""
      5 by 5 blobs-2891e97c
      #5e4631 M0 0l14 0 0 5 1 4 1 6 0 10 -1 6 -1 4 0 15 -14 0zM50 5l0 20 -5 -5 -5 0 0 -5z
      #23241f M14 0l36 0 0 5 -10 10 0 5 -5 0 -4 5 -1 10 0 10 5 4 10 1 -31 0 0 -15 1 -4 1 -6 0 -10 -1 -6 -1 -4z
      #ab9e73 M35 20l10 0 5 5 0 5 -5 0 -10 10 -5 0 0 -5 1 -10z
      #55683c M45 30l5 0 0 20 -5 0 -10 -1 -5 -4 0 -5 5 0z
      """)

    across = run_command("--size 5 --repeat across --seed 7 -m 3").stdout
    expect across == svg_file("""
      5 by 5 blobs-f82876d9
      #ab9e73 M0 0l20 0 0 5 -5 5 -3 5 -3 10 -4 5 -5 0zM40 0l10 0 0 30 -5 0 -10 10 -5 0 0 -5 1 -10 4 -3 10 -4 1 -3 -1 -5 -5 -5z
      #23241f M20 0l20 0 0 5 5 5 1 5 -1 3 -10 4 -4 3 -1 10 0 15 -30 0 0 -20 5 0 4 -5 3 -10 3 -5 5 -5z
      #55683c M45 30l5 0 0 20 -20 0 0 -10 5 0z
      """)

    down = run_command("--size 5 --repeat down --seed 7 -m 3").stdout
    expect down == svg_file("""
      5 by 5 blobs-8efe41c5
      #5e4631 M0 0l14 0 0 5 1 4 1 6 0 10 -1 6 -1 4 0 15 -14 0z
      #23241f M14 0l36 0 0 20 -5 0 -10 1 -4 4 -1 10 0 10 5 4 10 1 -31 0 0 -15 1 -4 1 -6 0 -10 -1 -6 -1 -4z
      #ab9e73 M35 21l10 -1 5 0 0 10 -5 0 -10 10 -5 0 0 -5 1 -10z
      #55683c M45 30l5 0 0 20 -5 0 -10 -1 -5 -4 0 -5 5 0z
      """)

    neither = run_command("--size 5 --repeat none --seed 7 -m 3").stdout
    expect neither == svg_file("""
      5 by 5 blobs-fdc33c53
      #ab9e73 M0 0l20 0 0 5 -5 5 -3 5 -3 10 -4 5 -5 0z
      #23241f M20 0l30 0 0 20 -5 0 -10 1 -4 4 -1 10 0 15 -30 0 0 -20 5 0 4 -5 3 -10 3 -5 5 -5z
      #ab9e73 M35 21l10 -1 5 0 0 10 -5 0 -10 10 -5 0 0 -5 1 -10z
      #55683c M45 30l5 0 0 20 -20 0 0 -10 5 0z
      """)
  })
}

test "smoothing across a join moves no pixel to another blob" with scenarios {
  (options, blob_count, rows) = each(
    ("--size 5x5 --scale 5 --repeat both --seed 7 -m 3", 4, "01111 00110 00122 01123 01133"),
    ("--size 5 --repeat across --seed 7 -m 3", 3, "00110 01111 01100 11102 11122"),
    ("--size 5 --repeat down --seed 7 -m 3", 4, "01111 00111 00122 01123 01133"),
    (
      "-c tan,black,olive,tan --size 5 --repeat both --seed 1 -w 1,1,1,0 -m 3",
      4,
      "00100 00111 20122 30002 30103",
    ),
  )
  with_tool(() => {
    run = run_command("{options} -o tile.svg")
    expect run.exit_code == 0 and run.stdout == ""
    expect run.stderr.contains("{blob_count} blobs, the smallest of 3 pixels")

    picture = read_file("tile.svg") else panic("nothing was saved")
    expect path_at_each_pixel(picture, Extent.square(5))
      == rows.replace(" ", "").bytes.map(digit => Int(digit - '0'))
  })
}
