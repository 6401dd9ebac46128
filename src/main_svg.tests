// What the file has besides its paths: its real size, its id and its first coat.
import server/scenarios { CommandResult, run_command }
import ./extent { Extent }
import ./main { svg_file, with_tool }
import ./viewer { View }

test "a pixel size changes the picture's width and height, and nothing else" with scenarios {
  (shape, pixel_size, in_pixels, in_units) = each(
    ("--size 30x20", "0.25cm", `width="30" height="20"`, `width="7.5cm" height="5cm"`),
    (
      "--size 5 --repeat none --seed 7 -m 3",
      "2cm",
      `width="5" height="5"`,
      `width="10cm" height="10cm"`,
    ),
  )
  with_tool(() => {
    plain = run_command(shape)
    stdout = plain.stdout.replace(in_pixels, in_units)
    expect plain.exit_code == 0 and stdout != plain.stdout
    expect run_command("{shape} --pixel-size {pixel_size}") == CommandResult { ..plain, stdout }
  })
}

test "other colors give another id, which is the paths' CRC-32" with scenarios {
  with_tool(() => {
    shape = "--size 5 --repeat none --seed 7 -m 3"
    repainted = run_command(shape).stdout
      .replace("#23241f", "#101010")
      .replace("#55683c", "#202020")
      .replace("#ab9e73", "#141414")
    run = run_command("{shape} -c 101010,181818,202020,141414")
    expect run.exit_code == 0 and run.stdout == repainted.replace("fdc33c53", "437ffaa3")
  })
}

test "an id keeps its leading zero" with scenarios {
  with_tool(() => {
    run = run_command("--size 4x3 --repeat none --seed 29 -m 3")
    expect run.exit_code == 0
    expect run.stdout == svg_file("""
      4 by 3 blobs-07699d34
      #5e4631 M0 0l40 0 0 30 -40 0z
      """)
  })
}

test "a woodland tile that's pasted after a snow tile looks as it does alone" with scenarios {
  with_tool(() => {
    snow = run_command("--size 16 --seed 7 -c white,gray,white,black").stdout
    woodland = run_command("--size 16").stdout
    expect View.pasted_after(snow, woodland, 1.0) == View(woodland, 1.0)
  })
}

test "no background shows through dark paints" with scenarios {
  with_tool(() => {
    picture = run_command("--size 32 -c 101010,181818,202020,141414").stdout
    expect View(picture, 1.0).count_leaks(Extent.square(32)) == 0
  })
}
