// A link holds the whole of one sheet's proposal.
import ../atlas/atlas { Frontier }
import ../rules/link_code
import ../rules/territory { Territory }

pub data Link { frontier: Frontier, owners: Territory }

// This is what follows the page's own address.
pub fn Link.query(self) -> Href { "?sheet={@frontier.name}&offer={link_code.write(@owners)}" }
