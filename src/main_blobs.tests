// Which blobs the picture has, and how they follow the minimum area and the edges that repeat.
import server/scenarios { read_file, run_command }
import ./extent { Extent }
import ./main { svg_file, with_tool }
import ./read_back {
  areas_in, color_at_each_pixel, expect_true_report, fill_of, path_at_each_pixel, paths_in,
}
import ./samples { flood_fill }
import ./tile { Repeat, Tile }
import ./viewer { View }

test "the picture keeps the rules when it's read back, and the report is true" with scenarios {
  (size, scale) = each((Extent.square(30), "30"), (Extent { width: 33, height: 13 }, "40x20"))
  colors = ["#111111", "#222222", "#333333", "#444444"]
  (seed, min_area, repeat) = (each(1, 2, 3), each(0, 6, 70), each(Repeat.all))
  (written, weights) = each(("1,1,1,1", [1, 1, 1, 1]), ("9,1,4,0.5", [18, 2, 8, 1]))
  with_tool(() => {
    shape = "--size {size} --scale {scale} --repeat {repeat}"
    run = run_command("{shape} --seed {seed} -m {min_area} -w {written} -c 111,222,333,444")
    color_at = color_at_each_pixel(run.stdout, size, colors)

    // So each path is one whole patch of its color, and touches no other path of that color.
    expect path_at_each_pixel(run.stdout, size) == flood_fill(Tile { size, repeat }, color_at)

    expect areas_in(run.stdout, size).all(area => area >= min_area)
    expect_true_report(run.stderr, run.stdout, size, colors, weights)
  })
}

test "a viewer shows every blob at the minimum area or more" with scenarios {
  with_tool(() => {
    picture = run_command("--size 32 -m 2").stdout
    view = View(picture, 1.0)
    paths = paths_in(picture)
    var shown = List.filled(paths.size, 0)
    for pixel, position in path_at_each_pixel(picture, Extent.square(32)) {
      shown[position] += Int(view.color_of_pixel(32, pixel) == fill_of(paths[position]))
    }

    expect shown.filter(area => area < 2) == []
  })
}

test "a tile that's smaller than the minimum area is one blob" with scenarios {
  with_tool(() => {
    size = each("1", "2", "3", "16", "1x40", "40x2")
    expect paths_in(run_command("--size {size} -m 1000").stdout).size == 1
  })
}

test "a strip that's smaller than its scale and its minimum is one blob" with scenarios {
  with_tool(() => {
    run = run_command("--size 7x1 --scale 900 --repeat none --pixel-size 0.1in -m 99 -w 1,0,0,0")
    expect run.stdout == """
      <svg xmlns="http://www.w3.org/2000/svg" xmlns:xlink="http://www.w3.org/1999/xlink" width="0.7in" height="0.1in" viewBox="0 0 70 10" stroke-linejoin="round" stroke-width="0">
      <use xlink:href="#blobs-4b5e688c" stroke-width="1" shape-rendering="crispEdges"/>
      <g id="blobs-4b5e688c">
      <path fill="#23241f" stroke="#23241f" vector-effect="non-scaling-stroke" d="M0 0l70 0 0 10 -70 0z"/>
      </g>
      </svg>

      """
  })
}

test "with no minimum, no pixel's color depends on which edges touch" with scenarios {
  with_tool(() => {
    both = View(run_command("--size 20 -m 0").stdout, 1.0)
    other =
      View(run_command("--size 20 -m 0 --repeat {each("across", "down", "none")}").stdout, 1.0)
    for pixel in 0..400 {
      expect other.color_of_pixel(20, pixel) == both.color_of_pixel(20, pixel)
    }
  })
}

test "blobs are found and merged by the edges that touch" with scenarios {
  with_tool(() => {
    both = run_command("--size 5x5 --scale 5 --repeat both --seed 7 -m 3").stdout
    expect both == svg_file("""
      5 by 5 blobs-2891e97c
      #5e4631 M0 0l14 0 0 5 1 4 1 6 0 10 -1 6 -1 4 0 15 -14 0zM50 5l0 20 -5 -5 -5 0 0 -5z
      #23241f M14 0l36 0 0 5 -10 10 0 5 -5 0 -4 5 -1 10 0 10 5 4 10 1 -31 0 0 -15 1 -4 1 -6 0 -10 -1 -6 -1 -4z
      #ab9e73 M35 20l10 0 5 5 0 5 -5 0 -10 10 -5 0 0 -5 1 -10z
      #55683c M45 30l5 0 0 20 -5 0 -10 -1 -5 -4 0 -5 5 0z
      """)

    across = run_command("--size 5 --repeat across --seed 7 -m 3").stdout
    expect across == svg_file("""
      5 by 5 blobs-f82876d9
      #ab9e73 M0 0l20 0 0 5 -5 5 -3 5 -3 10 -4 5 -5 0zM40 0l10 0 0 30 -5 0 -10 10 -5 0 0 -5 1 -10 4 -3 10 -4 1 -3 -1 -5 -5 -5z
      #23241f M20 0l20 0 0 5 5 5 1 5 -1 3 -10 4 -4 3 -1 10 0 15 -30 0 0 -20 5 0 4 -5 3 -10 3 -5 5 -5z
      #55683c M45 30l5 0 0 20 -20 0 0 -10 5 0z
      """)

    down = run_command("--size 5 --repeat down --seed 7 -m 3").stdout
    expect down == svg_file("""
      5 by 5 blobs-8efe41c5
      #5e4631 M0 0l14 0 0 5 1 4 1 6 0 10 -1 6 -1 4 0 15 -14 0z
      #23241f M14 0l36 0 0 20 -5 0 -10 1 -4 4 -1 10 0 10 5 4 10 1 -31 0 0 -15 1 -4 1 -6 0 -10 -1 -6 -1 -4z
      #ab9e73 M35 21l10 -1 5 0 0 10 -5 0 -10 10 -5 0 0 -5 1 -10z
      #55683c M45 30l5 0 0 20 -5 0 -10 -1 -5 -4 0 -5 5 0z
      """)

    neither = run_command("--size 5 --repeat none --seed 7 -m 3").stdout
    expect neither == svg_file("""
      5 by 5 blobs-fdc33c53
      #ab9e73 M0 0l20 0 0 5 -5 5 -3 5 -3 10 -4 5 -5 0z
      #23241f M20 0l30 0 0 20 -5 0 -10 1 -4 4 -1 10 0 15 -30 0 0 -20 5 0 4 -5 3 -10 3 -5 5 -5z
      #ab9e73 M35 21l10 -1 5 0 0 10 -5 0 -10 10 -5 0 0 -5 1 -10z
      #55683c M45 30l5 0 0 20 -20 0 0 -10 5 0z
      """)
  })
}

test "smoothing across a join moves no pixel to another blob" with scenarios {
  (options, blob_count, rows) = each(
    ("--size 5x5 --scale 5 --repeat both --seed 7 -m 3", 4, "01111 00110 00122 01123 01133"),
    ("--size 5 --repeat across --seed 7 -m 3", 3, "00110 01111 01100 11102 11122"),
    ("--size 5 --repeat down --seed 7 -m 3", 4, "01111 00111 00122 01123 01133"),
    (
      "-c tan,black,olive,tan --size 5 --repeat both --seed 1 -w 1,1,1,0 -m 3",
      4,
      "00100 00111 20122 30002 30103",
    ),
  )
  with_tool(() => {
    run = run_command("{options} -o tile.svg")
    expect run.exit_code == 0 and run.stdout == ""
    expect run.stderr.contains("{blob_count} blobs, the smallest of 3 pixels")

    picture = read_file("tile.svg") else panic("nothing was saved")
    expect path_at_each_pixel(picture, Extent.square(5))
      == rows.replace(" ", "").bytes.map(digit => Int(digit - '0'))
  })
}

test "a tile that repeats both ways is smoothed across both joins" with scenarios {
  with_tool(() => {
    run = run_command("--size 12x10 --scale 60 --seed 41 -m 14")
    expect run.exit_code == 0 and run.stderr.contains("3 blobs, the smallest of 14 pixels")
    expect run.stdout == svg_file("""
      12 by 10 blobs-bd06944e
      #55683c M1 0l63 0 -1 5 2 3 1 7 -1 5 -15 15 0 5 -20 0 0 -5 -1 -10 -4 -3 -10 -4 -13 -13zM45 50l5 0 0 5 1 10 4 1 7 -1 3 -2 10 1 10 0 1 1 -1 5 -8 5 -2 4 -10 5 -1 1 0 15 -63 0 -1 -5 0 -15 5 0 15 15 5 1 1 -1 3 -10 4 -20 2 -4 5 -6z
      #ab9e73 M0 0l1 0 1 5 13 13 10 4 4 3 1 10 0 5 -5 0 -5 5 -5 6 -3 4 -4 10 -3 5 -5 5zM64 0l56 0 0 100 -56 0 0 -15 1 -1 10 -5 2 -4 8 -5 1 -5 -1 -1 -10 0 -10 -1 -3 2 -7 1 -4 -1 -1 -10 0 -20 15 -15 1 -5 -1 -7 -2 -3zM0 95l1 5 -1 0z
      #23241f M25 40l25 0 0 10 -5 0 -5 5 -5 6 -2 4 -4 20 -3 10 -1 1 -5 -1 -15 -15 -5 0 0 -5 5 -5 3 -5 4 -10 3 -4 5 -6z
      """)
  })
}

test "stripes that repeat across meet at the left and right edges" with scenarios {
  with_tool(() => {
    run = run_command("--size 10x6 --scale 200x12 --repeat across --seed 4 -m 8")
    expect run.exit_code == 0 and run.stderr.contains("4 blobs, the smallest of 8 pixels")
    expect run.stdout == svg_file("""
      10 by 6 blobs-abab0b49
      #23241f M0 0l100 0 0 20 -30 0 0 -5 -5 -4 -10 0 -10 -1 -20 0 -10 1 -10 0 -5 4z
      #55683c M25 10l20 0 10 1 10 0 5 4 0 5 -15 0 -10 2 -1 3 2 10 -1 1 -10 1 -10 0 -10 -1 -3 -1 -3 -10 -4 -5 -5 0 0 -5 5 -4 10 0z
      #ab9e73 M0 20l5 0 4 5 3 10 3 1 10 1 10 0 10 -1 1 -1 -2 -10 1 -3 10 -2 45 0 0 31 -15 0 -5 4 0 5 -20 0 0 -5 -5 -4 -10 0 -10 -1 -30 0 -5 1z
      #5e4631 M85 51l15 0 0 9 -20 0 0 -5zM5 50l30 0 10 1 10 0 5 4 0 5 -60 0 0 -9z
      """)
  })
}

test "a tile that repeats down meets at the top and bottom edges" with scenarios {
  with_tool(() => {
    run = run_command("--size 6x8 --scale 24 --repeat down --seed 1 -m 7 -c white,gray,white,black")
    expect run.exit_code == 0 and run.stderr.contains("3 blobs, the smallest of 7 pixels")
    expect run.stdout == svg_file("""
      6 by 8 blobs-d132adc4
      #ffffff M0 0l55 0 -4 5 -3 10 -3 1 -3 -1 -3 -10 -4 -1 -3 1 -2 10 0 15 -5 0 -4 5 0 10 1 10 2 10 1 1 4 -1 3 -10 3 -4 10 -1 15 0 0 30 -60 0z
      #808080 M55 0l5 0 0 50 -10 0 0 -5 -15 -15 -5 0 0 -15 2 -10 3 -1 4 1 3 10 3 1 3 -1 3 -10z
      #000000 M25 30l10 0 15 15 0 5 -5 0 -10 1 -3 4 -3 10 -4 1 -1 -1 -2 -10 -1 -10 0 -10z
      """)
  })
}

test "a blob with only holes is drawn around the whole tile" with scenarios {
  with_tool(() => {
    run = run_command("--size 8x6 --scale 40 --seed 3 -m 4 -w 5,0,0,1")
    expect run.exit_code == 0 and run.stderr.contains("2 blobs, the smallest of 5 pixels")
    expect run.stdout == svg_file("""
      8 by 6 blobs-74dabb01
      #23241f M0 0l80 0 0 60 -80 0zM35 13l-5 2 -5 5 -2 5 2 4 10 2 5 4 5 2 4 -2 0 -10 -4 -5 -5 -5z
      #ab9e73 M35 13l5 2 5 5 4 5 0 10 -4 2 -5 -2 -5 -4 -10 -2 -2 -4 2 -5 5 -5z
      """)
  })
}

test "a strip can be one pixel tall" with scenarios {
  with_tool(() => {
    run = run_command("--size 9x1 --scale 40 --seed 2 -m 2")
    expect run.exit_code == 0 and run.stderr.contains("2 blobs, the smallest of 2 pixels")
    expect run.stdout == svg_file("""
      9 by 1 blobs-16fed20b
      #5e4631 M0 0l60 0 0 10 -60 0zM80 0l10 0 0 10 -10 0z
      #23241f M60 0l20 0 0 10 -20 0z
      """)
  })
}
