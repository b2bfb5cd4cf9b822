// The terms as they stand, as they'd be with the ticked tracts, and as the offer has them.
import fields
import icons { Icon }
import extra/data_table
import ../atlas/appraisal { Appraisal }
import ../rules/mandate { Term }
import ../rules/territory { Territory }
import ../state/offer
import ../state/proposal
import ../words/terms

pub data Line { term: Term }
pub Line is fields.Fields

pub view TermsThreeWays(offered: Territory) {
  live with_ticked = Appraisal(proposal.sheet, offer.with_ticked)
  live theirs = Appraisal(proposal.sheet, offered)
  live columns = [
    data_table.column("term", "Term", sortable: false),
    data_table.column("mine", "Mine", numeric: true, has_data: false),
    data_table.column("with_ticked", "With ticked", numeric: true, has_data: false),
    data_table.column("theirs", "Theirs", numeric: true, has_data: false),
  ]
  live table = data_table.table(Term.all.map(term => Line { term }), it => it.term.name, @columns)

  <data_table.Table class="three-ways" table={@table} label="The terms, three ways" cards={false}>
    view cell(line, field) {
      match field {
        "mine" => <Standing appraisal={proposal.appraisal} term={line.term}/>
        "with_ticked" => <Standing appraisal={@with_ticked} term={line.term}/>
        "theirs" => <Standing appraisal={@theirs} term={line.term}/>
        else => "{terms.title(line.term)}"
      }
    }
  </data_table.Table>
}

view Standing(appraisal: Appraisal, term: Term) {
  finding = appraisal.findings.first_where(it => it.term == term) else panic("each term is judged")

  <span class="standing" class.unmet={not finding.is_met()}>
    {terms.figure(finding, appraisal.accounts)}
    if finding.is_met() {
      <Icon name={icons.check}/><span class="sr-only">" (met)"</span>
    } else {
      <Icon name={icons.x}/><span class="sr-only">" (unmet)"</span>
    }
  </span>
}
