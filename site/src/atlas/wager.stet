import ../rules/mandate { Mandate }
import ./sheet { Sheet, cells_at, read_ground, read_owners, road, village }

pub const map = Sheet {
  title: "The Bishop's Wager",
  story: "A bishop and a margrave played cards for fields all through "
    + "one long winter. Neither liked to stop while he was losing.",
  mandate: Mandate { land: 0, farms: 0, residents: 600, markers: 10 },
  old_owners: read_owners(owners),
  ground: read_ground(ground),
  villages: [
    village("Ace", (8, 8), residents: 20),
    village("Deuce", (9, 10), residents: 50),
    village("Trey", (7, 4), residents: 90),
    village("Mitre", (9, 13), residents: 170),
    village("Knave", (23, 2), residents: 80),
    village("Trumpington", (19, 6), residents: 690),
    village("Stakes", (26, 9), residents: 120),
    village("Misère", (14, 16), residents: 740),
    village("Ruff", (24, 17), residents: 40),
    village("Aldminster", (6, 17), residents: 1500),
    village("Brevecourt", (28, 13), residents: 1900),
  ],
  roads: [
    road("Bishop's Road", [(0, 7), (8, 8), (15, 8), (19, 6), (26, 9), (31, 10)]),
    road("Coach Road", [(0, 19), (6, 17), (14, 16), (20, 13), (28, 13), (31, 14)]),
    road("Debtors' Road", [(25, 0), (23, 2), (23, 9), (21, 12), (19, 17), (24, 17), (26, 21)]),
    road("Tithe Road", [(6, 0), (7, 4), (5, 11), (9, 13), (6, 17), (4, 21)]),
  ],
  name_spots: cells_at([(7, 21), (16, 21)]),
  river: cells_at([(14, 0), (16, 3), (17, 7), (15, 11), (18, 14), (16, 18), (12, 19), (11, 21)]),
}

const owners = """
    ##################..............
    #################......##.......
    ####.........####.....####...#..
    ###...........####.....##.......
    ##...#######...####.............
    ##..#########..######...........
    ##..##.....##..#######....###...
    ##..##..#...#..#####.....#####..
    ##..#..###..#..####......##.##..
    ##..#...#..##..###.......#####..
    ##..##.....##..##.........###...
    ##..#########..##...##..........
    ##...######...###...##..........
    ###..........###................
    #####......####.................
    ##############.......######.....
    #############.......###..###....
    ###..#######........##....##..#.
    ###..####.###........######.....
    ###############..#..............
    ######..#######.................
    ##############..................
    """

const ground = """
    ^^.^.......f.......^^^^....TTT..
    ^^^......f.......f.^^^^....TTTT.
    ^^..........TTf.....^f^....TTT..
    .^....f.f.TTTT................^^
    .........fTTTT...f.f.........^^^
    .f.......f.....f..f.........^^^^
    ..............................^.
    ........................f.......
    .....................f.....f....
    ................................
    .......f...f......f..f..........
    .......f...TT.............f.....
    ..........fTTTT.....f.......f.f.
    TTTT.......f.T..................
    TTTf............f...............
    .TT......f..f..............f....
    .T.......f......f........ff.....
    ............f.............f.....
    ........fTTT.................f..
    ......f.TTTT....f...TT....f..^^^
    f.f......TT.........TTTT....^^^^
    ....................TTT......^^^
    """
