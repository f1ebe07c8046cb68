// The proofs take these tables as given, so this is also what notices a slip in one of them.
test "the whole page" {
  expect text() == """
    Filter  Zero point   Extinction  Width  Dark sky  Gray sky  Bright sky
                   mag  mag/airmass   of r   mag/as²   mag/as²     mag/as²
    u            24.60         0.50   112%     22.40     20.60       18.20
    g            26.60         0.18   105%     22.20     21.00       18.90
    r            26.50         0.10   100%     21.20     20.60       19.20
    i            26.10         0.06    96%     20.30     20.00       19.00
    z            25.20         0.05    93%     19.00     18.90       18.40

    Pixels          5 to the arcsecond
    Pixel limit     90,000 e-
    Dark current    18 e- an hour in each pixel
    Flat field      good to 1 part in 100 at each point
    Readout         slow 42 s, noise 4 e-; fast 12 s, noise 9 e-
    Exposures       1 to 900 s, up to 999 a filter
                    short ones are lengthened to 10 s, or as far as is safe
    Pattern points  stare 1, pair 2, box 4, dice 5, grid 9

    Acquisition     300 s, once
    Filter change   35 s for each filter, including the first
    Pattern offset  8 s after each exposure, except in a stare

    """
}
