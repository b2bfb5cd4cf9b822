// Borders for the Vale of Merrow that tests start from.
import ../rules/helpers { at }
import ../rules/territory { Territory }
import ./sheet { read_owners }

// This meets every term. It's what `settle_merrow` paints.
pub const sealed = read_owners(sealed_drawing)

const sealed_drawing = """
    ################################
    ################################
    ################################
    ################################
    #############################...
    #######################.........
    ############....................
    ###########.....................
    ###########.....................
    #############...................
    #############...................
    #############...................
    #############...................
    #####......####.................
    #####.......###.................
    ##########......................
    ############....................
    #############...................
    ##########......................
    ##########......................
    ##########......................
    ##########......................
    """

// Gives the cell at each column and row to the other country.
pub fn flip(take owners: Territory, cells: [(Int, Int)]) -> Territory {
  for (column, row) in cells { owners[at(column, row)] = owners[at(column, row)].other() }
  owners
}
