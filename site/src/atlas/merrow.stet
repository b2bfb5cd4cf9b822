import ../rules/mandate { Mandate }
import ./sheet { Sheet, cells_at, read_ground, read_owners, road, village }

pub const map = Sheet {
  title: "The Vale of Merrow",
  story: "Three centuries of dowries and debts have left a "
    + "sliver of Aldory inside Brevia, inside Aldory, inside Brevia.",
  mandate: Mandate { land: 3, farms: 1, residents: 950, markers: 30 },
  old_owners: read_owners(owners),
  ground: read_ground(ground),
  villages: [
    village("Sorel", (5, 3), residents: 90),
    village("Highmoor", (14, 3), residents: 640),
    village("Merrow", (24, 2), residents: 210),
    village("Bellac", (26, 5), residents: 160),
    village("Thimble", (24, 7), residents: 30),
    village("Vauclair", (11, 8), residents: 720),
    village("Aldgate", (3, 9), residents: 1850),
    village("Eastwick", (16, 13), residents: 580),
    village("Lunel", (7, 14), residents: 140),
    village("Nook", (5, 16), residents: 40),
    village("Farthing", (24, 17), residents: 110),
    village("Montbrev", (28, 13), residents: 2100),
  ],
  roads: [
    road("Salt Road", [(0, 10), (3, 9), (11, 8), (17, 7), (24, 7), (31, 8)]),
    road("Drovers' Way", [(11, 0), (14, 3), (13, 10), (16, 13), (13, 17), (10, 21)]),
    road("Pilgrims' Road", [(31, 12), (28, 13), (24, 17), (20, 21)]),
    road("Mill Road", [(3, 9), (3, 13), (5, 16), (2, 21)]),
  ],
  name_spots: cells_at([(3, 8), (24, 0)]),
  river: cells_at([
    (8, 0), (9, 3), (6, 6), (7, 11), (12, 12), (14, 16), (20, 15), (18, 19), (18, 21),
  ]),
}

const owners = """
    ###############.................
    ##############..................
    ####...#######.......######.....
    ###....#########....#########...
    ####..###########..###.....##...
    ###############....##.......##..
    #############......##..##...##..
    ############.......##..###..##..
    #########..........##.......##..
    #########..........###.....###..
    ###########.........#########...
    ##############........#####.....
    #################...............
    ###################.............
    ####.....##########.............
    ###.......#######...............
    ###..##...######........##......
    ###..##..######........####.....
    ####.....######.........##...#..
    #####...####.###................
    #################...............
    #################...............
    """

const ground = """
    .^^..............^^^^........^^^
    ^^^^.ff........f.^^.........^^^^
    .^^...f............f...f.f....^.
    ......................f....f...f
    TTTf...f...TT.............f...T.
    TTT.......TTTT.........f...TTTT.
    TTT......TTTTT......ff......TT..
    .f...f..........................
    ......................f.........
    ........f.............f...f.....
    ..........ff.....f..............
    ..f.ff..........ff.f.TTT.....f..
    ..f.................TTT...ff.f..
    .......fff........f.TT....f.....
    ......f..............T..f.f.....
    ...f.......f........f.......TT..
    TTT.f....f.................TTT..
    TT..................f......TTT..
    TTf....TTT......................
    .......TTT...........f..f....^^f
    ......TTTT......f...........^^^^
    ...............f........f...^^^^
    """
