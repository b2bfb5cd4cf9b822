// How the proposal stands against each term. Pressing one opens the paper that explains it.
import icons { Icon }
import ../rules/mandate { Term }
import ../state/proposal
import ../state/reading { Paper }
import ../words/terms

table paper_on(term: Term) -> Paper {
  :enclaves or :scraps          => :enclaves
  :roads                        => :roads
  :land or :farms or :residents => :exchange
  :markers                      => :walk
}

pub view Terms() {
  <ul class="terms" aria-label="The terms for a treaty">
    for finding in proposal.findings {
      <li>
        <button
          class="plain term"
          class.met={finding.is_met()}
          on.click={reading.turn_to(paper_on(finding.term))}
        >
          <small>{terms.title(finding.term)}</small>
          <b>{terms.figure(finding, proposal.accounts)}</b>
          <small class="aim">
            if finding.is_met() {
              <Icon name={icons.check}/><span class="sr-only">"Met: "</span>
            } else {
              "Aim: "
            }
            {terms.aim(finding)}
          </small>
        </button>
      </li>
    }
  </ul>
}
