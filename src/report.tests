import ./samples { sketch }

test "the report gives each color's share beside the one that was wanted" {
  weights = Weights { of_band: [5.0, 2.0, 1.0, 0.0] }
  expect describe(sketch("010 000 122"), Palette.woodland(), weights) == """
    color     share  wanted
    #23241f   55.6%   62.5%
    #5e4631   22.2%   25.0%
    #55683c   22.2%   12.5%
    #ab9e73    0.0%    0.0%
    4 blobs, the smallest of 1 pixel
    """
}

fn describe_in(colors: Str, weights: [F64; 4], rows: Str) -> Text {
  palette = Palette.read(colors) else panic("not a palette")
  describe(sketch(rows), palette, Weights { of_band: weights })
}

test "each different color has one line, in the order in which they're first named" {
  expect describe_in("tan,black,tan,olive", [1.0, 2.0, 3.0, 2.0], "000 033") == """
    color     share  wanted
    #d2b48c   66.7%   50.0%
    #000000    0.0%   25.0%
    #808000   33.3%   25.0%
    2 blobs, the smallest of 2 pixels
    """
}

test "a color's weights are added up before they're rounded" {
  // Two thirds are 66.7%, though each of them is 33.3%.
  expect describe_in("tan,tan,black,black", [1.0, 1.0, 1.0, 0.0], "02") == """
    color     share  wanted
    #d2b48c   50.0%   66.7%
    #000000   50.0%   33.3%
    2 blobs, the smallest of 1 pixel
    """
}
