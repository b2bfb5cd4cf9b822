// The treaty, to read, print or take away.
import browser
import icons { Icon }
import widgets/dialog
import ../map/plate { Plate }
import ../state/proposal
import ../words/treaty { Treaty }

fn download(text: Treaty) {
  Files.download(File([text.plain_text()], "treaty-{proposal.frontier.name}.txt"))
}

pub view TreatyDialog(on.close) {
  live text = Treaty(proposal.appraisal)

  <dialog.Dialog class="treaty light" aria-label="The treaty" on.close={on.close()}>
    <div class="actions">
      <button class="ghost small" on.click={download(@text)}>
        <Icon name={icons.download}/>"Download"
      </button>
      <button class="ghost small" on.click={Window.print()}>
        <Icon name={icons.printer}/>"Print"
      </button>
      <button class="ghost small" autofocus on.click={on.close()}>
        <Icon name={icons.x}/>"Close"
      </button>
    </div>
    <article>
      <h2>{@text.title}</h2>
      <p class="preamble">{@text.preamble}</p>
      if @text.is_agreed {
        <div class="seals" role="img" aria-label="The seals of both countries">
          <span class="seal of-aldory"><Icon name={icons.crown}/></span>
          <span class="seal of-brevia"><Icon name={icons.wheat}/></span>
        </div>
      }
      <Plate sheet={proposal.sheet} survey={proposal.survey}/>
      for number, article in @text.articles key number {
        <h3>{article.title}</h3>
        for at, paragraph in article.paragraphs key at { <p class="clause">{paragraph}</p> }
      }
    </article>
  </dialog.Dialog>
}
