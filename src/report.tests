import ./read_back { as_percent }
import ./samples { sketch }

test "the report gives each color's share beside the one that was wanted" {
  weights = Weights([5, 2, 1, 0])
  expect describe(sketch("010 000 122"), Palette.woodland(), weights) == """
    color     share  wanted
    #23241f   55.6%   62.5%
    #5e4631   22.2%   25.0%
    #55683c   22.2%   12.5%
    #ab9e73    0.0%    0.0%
    4 blobs, the smallest of 1 pixel
    """
}

fn describe_in(colors: Str, weights: [u64; 4], rows: Str) -> Text {
  palette = Palette.read(colors) else panic("not a palette")
  describe(sketch(rows), palette, Weights(weights))
}

test "each different color has one line, in the order in which they're first named" {
  expect describe_in("tan,black,tan,olive", [1, 2, 3, 2], "000 033") == """
    color     share  wanted
    #d2b48c   66.7%   50.0%
    #000000    0.0%   25.0%
    #808000   33.3%   25.0%
    2 blobs, the smallest of 2 pixels
    """
}

test "a color's weights are added up before they're rounded" {
  // Two thirds are 66.7%, though each of them is 33.3%.
  expect describe_in("tan,tan,black,black", [1, 1, 1, 0], "02") == """
    color     share  wanted
    #d2b48c   50.0%   66.7%
    #000000   50.0%   33.3%
    2 blobs, the smallest of 1 pixel
    """
}

// A count of tenths of a percent, which has a half just above it.
type Tenths = Int where 0 <= it <= 999

fn first_color_line(rows: Str, colors: Str, weights: Str) -> List<Text> {
  palette = Palette.read(colors) else panic("not a palette")
  report = describe(sketch(rows), palette, Weights.read(weights) else panic("not weights"))
  report.lines()[1].words().map(word => "{word}")
}

test "a share that's exactly on a half goes up, and one that's under it goes down" (below: Tenths) {
  // Of 4,000 pixels, two are half of a tenth of a percent.
  for (extra, expected) in [(1, below), (2, below + 1), (3, below + 1)] {
    count = 4 * below + extra
    row = "0".repeat(count) + "1".repeat(4000 - count)
    expect first_color_line(row, "111,222,333,444", "1,1,1,1")[1] == as_percent(expected)
  }
}

type Digits = Int where 1 <= it <= 40

test "a color's weight is rounded exactly, however long it is and however it's split" (
  below: Tenths,
  digits: Digits,
  sliver: Digits,
) {
  unit = Nat.from_u64(10).pow(digits + 1)
  half = unit.mul(Nat.from_u64(u64(2 * below + 1)))
  whole = unit.mul(Nat.from_u64(2000))
  (one, part) = (Nat.from_u64(1), Nat.from_u64(u64(sliver)))
  for (sum, expected) in [(less(half, one), below), (half, below + 1), (half.add(one), below + 1)] {
    weights = "{less(sum, part)},{less(less(whole, sum), one)},{part},{one}"
    expect first_color_line("0", "tan,black,tan,olive", weights)[2] == as_percent(expected)
  }
}

fn less(a: Nat, b: Nat) -> Nat { a.checked_sub(b) else panic("it would be negative") }
