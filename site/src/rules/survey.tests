import ./samples { ice }

// The stripes' tops are at 0, 15, 29, 44, 58, 73, 87, 102, 116 and 127, and the rock is at 138.
const survey = Survey.of(:east, ice("15 14r 15 14 15 |14 15v 14 11* 11"))

expect survey.depth == 138 and survey.ash_depths == [22, 94]
expect survey.sled_spot() == Spot { side: :east, top: 30 }
expect survey.spots().map(spot => spot.top) == [0, 5, 10, 15, 20, 25, 30, 35]
expect [-40, 12, 13, 999].map(top => survey.spot_near(top).top) == [0, 10, 15, 35]
