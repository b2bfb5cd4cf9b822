// What the open paper points out on the map.
import ../state/proposal
import ../state/reading
import ./shapes

pub view Spotlight() {
  picked = reading.spotlight else return

  match picked {
    :piece(head) => <path
      class="spotlight area"
      d={shapes.squares(proposal.survey.pieces.cells_with(head))}
    />
  }
}
