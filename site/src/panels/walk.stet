// The written walk, each of whose legs can be shown on the map.
import icons { Icon }
import ../state/proposal
import ../state/reading
import ../words/amounts { km }
import ../words/directions { Passage }

pub view WalkPanel() {
  live passages = directions.describe(proposal.appraisal)

  if @passages.is_empty() {
    <p class="summary">"One country has the whole map, so there's no border to walk."</p>
  } else {
    <header>
      <p class="summary">
        <b>{km(proposal.survey.border_length())}</b>
        " and {proposal.survey.markers.numbers.size} markers"
      </p>
      <button class="small" on.click={reading.toggle_tour()}>
        if reading.is_touring {
          <Icon name={icons.pause}/>"Pause"
        } else {
          <Icon name={icons.footprints}/>"Walk it"
        }
      </button>
    </header>
    <div class="passages">
      <p class="muted"><small>{directions.how_to_read}</small></p>
      for passage in @passages { <Directions passage={passage}/> }
    </div>
  }
}

view Directions(passage: Passage) {
  <section class="passage">
    <h3>{passage.title}</h3>
    <p>{passage.opening}</p>
    <ol>
      for at, sentence in passage.legs key at {
        index = passage.first_leg + at
        // If the walk went on during a press, the leg would scroll from under it.
        <li id="leg-{index}" on.pointerdown={reading.pause_tour()}>
          <button
            class="plain choice"
            aria-pressed={reading.spotlight == some(:leg(index))}
            on.click={reading.toggle(:leg(index))}
          >
            {sentence}
          </button>
        </li>
      }
    </ol>
    <p>{passage.closing}</p>
  </section>
}
