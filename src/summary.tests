import ./fixtures { powders, targets_of }
import ./ranges

// On a grid of one division, the blends are the four powders by themselves.
test "shows each measure's target, and how many blends meet it" {
  found = survey.run(powders(), targets_of("cost,,3.4\nKaolin %,0.125,\nformers,50,70"), 1)
  expect text(found, ranges.overall(powders(), found.columns, 1), powders()) == """
    Promising: 1 of 4 blends (25.0%)

    Measure             Target         Met by        All blends           Promising
    formers     mol %   50 to 70        25.0%     0.00 to 99.94      66.82 to 66.82
    stiffeners  mol %                             0.00 to 32.23      32.23 to 32.23
    melters     mol %                            0.00 to 100.00        0.95 to 0.95
    expansion   ppm/°C                            3.50 to 14.71        5.04 to 5.04
    cost        per kg  3.4 or less     75.0%      2.10 to 4.20        3.40 to 3.40
    Kaolin %            0.125 or more   25.0%  0.000 to 100.000  100.000 to 100.000

    """
}

expect span_text(Span {}, 2) == "-"
expect percent(0, 5000) == "0.0%" and percent(1, 5000) == "<0.1%"
expect percent(4999, 5000) == ">99.9%" and percent(5000, 5000) == "100.0%"
