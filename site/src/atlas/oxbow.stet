import ../rules/mandate { Mandate }
import ./sheet { Sheet, cells_at, read_ground, read_owners, road, village }

pub const map = Sheet {
  title: "Oxbow Meadows",
  story: "The border was fixed along the river in 1648. "
    + "The river has since moved, and the border hasn't.",
  mandate: Mandate { land: 1, farms: 0, residents: 400, markers: 18 },
  old_owners: read_owners(owners),
  ground: read_ground(ground),
  villages: [
    village("Coudray", (6, 5), residents: 120),
    village("Aldwater", (14, 2), residents: 1400),
    village("Lisle", (19, 4), residents: 70),
    village("Reedham", (11, 13), residents: 560),
    village("Pontet", (15, 9), residents: 610),
    village("Eel Pie", (23, 16), residents: 130),
    village("Osier", (4, 17), residents: 60),
    village("Brevanne", (13, 19), residents: 1650),
    village("Wick", (25, 9), residents: 480),
  ],
  roads: [
    road("Upland Road", [(0, 6), (6, 5), (14, 2), (19, 4), (26, 3), (31, 4)]),
    road("Ferry Road", [(14, 0), (14, 2), (15, 9), (17, 14), (13, 19), (13, 21)]),
    road("Eel Road", [(0, 16), (4, 17), (13, 19), (20, 18), (23, 16), (31, 15)]),
  ],
  name_spots: cells_at([(20, 1), (7, 20)]),
  river: cells_at([(0, 12), (4, 13), (8, 9), (13, 11), (19, 13), (22, 10), (27, 13), (31, 11)]),
}

const owners = """
    ################################
    ################################
    ################################
    ###################...##########
    #####...##########.....#########
    ####.....#########..#..#########
    ####.....##########....#########
    #####...####################..##
    ######..######...##########....#
    ######..#####.....#########.....
    ...##....####.....##########....
    ..........###......########.....
    ..........####.......####.......
    .........######.......##........
    .........######.......###.......
    ..........####.......#####......
    ...##................#####......
    ..####................###.......
    ...###...........##.............
    .................##.............
    ................................
    ................................
    """

const ground = """
    .^^^..^^^^^..............f.^^^..
    ^^^^.f.^^.^..f..f.........^^^^..
    ^^^.............f.f..f.f........
    .....ff..f..........f...........
    ....f............f.....f........
    .........fTTTT.........fT.......
    ..........TTTT.....f.f.TTTT..f..
    ....f.....TT..f.........TT......
    ...f...f......f.................
    ..............f.f......ff.......
    .............f.......f..........
    .........................f......
    ...f........f...................
    f.....TT.......................f
    .f....TTTT...f.......f.ff.......
    ......TT...f...........f........
    ...f..fT........................
    ........f..f....................
    ............f...........f.f.TTT.
    TTT...f...f.........fTTf....TTTT
    TTTT................TTT.....TT..
    TTT............f....TT..........
    """
