// Naming a color more than once.
import server/scenarios { run_command }
import ./extent { Extent }
import ./main { svg_file, with_tool }
import ./palette { Paint }
import ./read_back { color_at_each_pixel, expect_true_report, path_at_each_pixel }
import ./samples { flood_fill, merge_slowly }
import ./tile { Repeat, Tile }

test "bands of one color that touch are one blob" with scenarios {
  with_tool(() => {
    shape = "--size 12x2 --scale 120 --repeat none --seed 1"
    run = run_command("{shape} -c white,gray,white,black -w 1,1,1,1 -m 0")
    expect run.exit_code == 0 and run.stderr.contains("50.0%")
    expect run.stdout == svg_file("""
      12 by 2 blobs-bd8e09d5
      #ffffff M0 0l20 0 0 5 -10 10 0 5 -10 0z
      #808080 M20 0l10 0 0 5 5 5 5 0 0 10 -30 0 0 -5 10 -10z
      #ffffff M30 0l10 0 0 10 -5 0 -5 -5z
      #000000 M40 0l20 0 0 10 -20 0z
      #808080 M60 0l10 0 0 5 -5 5 -5 0z
      #ffffff M70 0l20 0 0 5 10 10 0 5 -40 0 0 -10 5 0 5 -5z
      #000000 M90 0l30 0 0 10 -5 0 -5 5 0 5 -10 0 0 -5 -10 -10z
      #ffffff M40 10l10 0 0 10 -10 0z
      #808080 M50 10l10 0 0 10 -10 0z
      #ffffff M115 10l5 0 0 10 -10 0 0 -5z
      """)
  })
}

test "a patch is measured whole, though it spans two bands of its color" with scenarios {
  with_tool(() => {
    shape = "--size 12x3 --scale 60 --repeat none --seed 7"
    run = run_command("{shape} -c red,tan,blue,#F00 -w 1,1,1,1 -m 3")
    expect run.exit_code == 0 and run.stderr.contains("50.0%")
    expect run.stdout == svg_file("""
      12 by 3 blobs-ef677f29
      #ff0000 M0 0l10 0 0 5 5 5 4 5 1 10 0 5 -20 0z
      #0000ff M10 0l30 0 0 30 -20 0 0 -5 -1 -10 -4 -5 -5 -5z
      #ff0000 M40 0l30 0 0 30 -30 0z
      #0000ff M70 0l10 0 0 30 -10 0z
      #d2b48c M80 0l30 0 0 5 -1 10 -4 5 -5 5 0 5 -20 0z
      #ff0000 M110 0l10 0 0 30 -20 0 0 -5 5 -5 4 -5 1 -10z
      """)
  })
}

test "two colors can take turns" with scenarios {
  with_tool(() => {
    shape = "--size 8x1 --scale 100 --repeat none --seed 5"
    run = run_command("{shape} -c black,tan,black,tan -w 1,1,1,1 -m 0")
    expect run.exit_code == 0 and run.stderr.contains("50.0%")
    expect run.stdout == svg_file("""
      8 by 1 blobs-98cece1b
      #000000 M0 0l20 0 0 10 -20 0z
      #d2b48c M20 0l20 0 0 10 -20 0z
      #000000 M40 0l20 0 0 10 -20 0z
      #d2b48c M60 0l20 0 0 10 -20 0z
      """)
  })
}

test "a color that's named again with no weight changes no blob" with scenarios {
  with_tool(() => {
    shape = "--size 5 --repeat both --seed 1"
    run = run_command("{shape} -c tan,black,olive,tan -w 1,1,1,0 -m 3")
    expect run.exit_code == 0 and run.stderr.contains("33.3%")
    expect run.stdout == svg_file("""
      5 by 5 blobs-85362d35
      #000000 M0 0l23 0 -1 5 -1 10 0 10 4 5 10 0 5 5 0 10 5 4 5 -1 0 2 -19 0 -2 -5 -4 -1 -1 1 -1 5 -23 0 0 -2 5 -1 4 -2 1 -10 0 -10 -5 -5 -5 0zM31 0l19 0 0 15 -5 -4 -10 -3 -2 -3z
      #808000 M23 0l8 0 2 5 2 3 10 3 5 4 0 5 -5 0 -10 1 -5 4 0 5 -5 0 -4 -5 0 -10 1 -10zM25 44l4 1 2 5 -8 0 1 -5z
      #d2b48c M45 20l5 0 0 15 -5 5 -5 0 0 -5 -5 -5 -5 0 0 -5 5 -4zM0 20l5 0 5 5 0 5 -5 0 -5 5z
      #808000 M50 35l0 13 -5 1 -5 -4 0 -5 5 0zM5 30l5 0 0 5 -1 10 -4 2 -5 1 0 -13z
      """)
  })
}

test "one color named four times is one blob" with scenarios {
  with_tool(() => {
    shape = "--size 6x4 --repeat across --seed 1"
    run = run_command("{shape} -c olive,808000,olive,olive -w 0,0,1,0 -m 5")
    expect run.exit_code == 0 and run.stderr.contains("100.0%")
    expect run.stdout == svg_file("""
      6 by 4 blobs-7e01769b
      #808000 M0 0l60 0 0 40 -60 0z
      """)
  })
}

// Every way that four bands can share colors, with a digit for the color of each band.
const sharings: List<Text> = [
  "0000", "0001", "0010", "0100", "0111", "0011", "0101", "0110", "0012", "0102", "0120", "0112",
  "0121", "0122", "0123",
]

test "however colors repeat, the picture and the report match a slow model" with scenarios {
  color_of_band = each(sharings).bytes.map(digit => Paint(Int(digit - '0')))
  (min_area, repeat) = each((0, Repeat.across), (4, Repeat.both), (15, Repeat.neither))
  colors: List<Str> = ["#333333", "#111111", "#444444", "#222222"]
  weights = [3, 1, 5, 2]
  size = Extent { width: 16, height: 11 }
  with_tool(() => {
    shape = "--size {size} --scale 24 --repeat {repeat} -w 3,1,5,2"
    unmerged = run_command("{shape} -m 0 -c {colors.join(",")}").stdout
    band_at = color_at_each_pixel(unmerged, size, colors).map(position => Int(position))
    painted = band_at.map(band => color_of_band[band])
    color_at = merge_slowly(Tile { size, repeat }, painted, min_area)
    blob_at = flood_fill(Tile { size, repeat }, color_at)

    named = color_of_band.map(color => colors[Int(color)]).join(",")
    run = run_command("{shape} -m {min_area} -c {named}")
    expect color_at_each_pixel(run.stdout, size, colors) == color_at
    expect path_at_each_pixel(run.stdout, size) == blob_at

    var sums = List.filled(Set.of(color_of_band).size, 0)
    for band, color in color_of_band { sums[Int(color)] += weights[band] }
    expect_true_report(run.stderr, run.stdout, size, colors[..sums.size], sums)
  })
}
