import ./samples { sketch }

test "the report gives each color's share beside the one that was wanted" {
  weights = Weights { of_band: [5.0, 2.0, 1.0, 0.0] }
  expect describe(sketch("010 000 122"), Palette.woodland(), weights) == """
    color     share  wanted
    #23241f   55.6%   62.5%
    #5e4631   22.2%   25.0%
    #55683c   22.2%   12.5%
    #ab9e73    0.0%    0.0%
    4 blobs, the smallest of 1 pixel
    """
}
