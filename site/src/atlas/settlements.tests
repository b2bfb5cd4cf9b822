// Borders for the Vale of Merrow that tests start from.
import ../rules/grid { all_cells, column_of, row_of }
import ../rules/helpers { at }
import ../rules/territory { Country, Territory }
import ./sheet { read_owners }

// This meets every term. It's what `settle_merrow` paints.
pub const sealed = read_owners(sealed_drawing)

const sealed_drawing = """
    ################################
    ################################
    ################################
    ################################
    #############################...
    #######################.........
    ############....................
    ###########.....................
    ###########.....................
    #############...................
    #############...................
    #############...................
    #############...................
    #####......####.................
    #####.......###.................
    ##########......................
    ############....................
    #############...................
    ##########......................
    ##########......................
    ##########......................
    ##########......................
    """

// The other side's answer to that, which differs from it by five tracts.
pub const theirs = read_owners(their_drawing)

const their_drawing = """
    ################################
    ################################
    ################################
    ################################
    ################################
    #############################...
    ####################............
    ###########.....................
    ###########.....................
    #############...................
    #############...................
    #############...................
    #############...................
    #####....######.................
    #####....######.................
    ########........................
    ########........................
    ########........................
    ########........................
    ########........................
    ########........................
    ########........................
    """

// This cuts the village of Merrow off from the rest of Aldory, and meets every other term.
pub const cut_off: Territory = all_cells().map(cell => {
  (x, y) = (column_of(cell), row_of(cell))
  is_aldory = y >= 15 or (x <= 6 and y >= 5) or (9 <= x <= 16 and y >= 12) or (x >= 24 and y <= 4)
  if is_aldory { Country.aldory } else { Country.brevia }
})

// Gives the cell at each column and row to the other country.
pub fn flip(take owners: Territory, cells: [(Int, Int)]) -> Territory {
  for (column, row) in cells { owners[at(column, row)] = owners[at(column, row)].other() }
  owners
}
