// How a painting stands against a sheet's terms, measured from its old border. It's worked out
// here alone, and the page, the names and the treaty all go by it.
import ../rules/grid { Cell }
import ../rules/ledger { Ledger }
import ../rules/mandate { Finding, Term }
import ../rules/scraps { Scrap, can_walk_home }
import ../rules/survey { Survey }
import ../rules/territory { Country, Territory }
import ./sheet { Sheet }

pub type Appraisal {
  pub readonly survey: Survey,
  pub readonly cut_off: List<Scrap>,
  pub readonly accounts: Ledger,
  pub readonly findings: List<Finding>,
  pub readonly is_agreed: Bool,
  pub readonly sheet: Sheet,
}
  // Every part of an appraisal is about the same sheet and painting.
  claim @cut_off == scraps.find(@sheet.old_owners, @survey.pieces)
  claim @accounts == Ledger(@sheet.census(), @sheet.old_owners, @survey.owners)
  claim @findings == @sheet.mandate.judge(@survey, @cut_off, @accounts, @sheet.roads)
  // Both governments agree just when every term is kept.
  claim @is_agreed == every term: Term {
    @sheet.mandate.is_kept(term, @survey, @cut_off, @accounts, @sheet.roads)
  }
  // Counted straight from the two maps, neither government signs away more land than it allowed.
  claim if @is_agreed {
    every country: Country {
      @sheet.old_owners.count(it => it == country) - @survey.owners.count(it => it == country)
        <= @sheet.mandate.land
    }
  }
  // An agreement leaves nobody cut off from their country.
  claim if @is_agreed {
    every cell: Cell { can_walk_home(@sheet.old_owners, @survey.owners, cell) }
  }

pub fn Appraisal.new(sheet: Sheet, owners: Territory) -> Appraisal {
  claim result.sheet == sheet and result.survey.owners == owners

  survey = Survey(owners)
  cut_off = scraps.find(sheet.old_owners, survey.pieces)
  accounts = Ledger(sheet.census(), sheet.old_owners, owners)
  findings = sheet.mandate.judge(survey, cut_off, accounts, sheet.roads)
  is_agreed = findings.all(it => it.is_met())
  Appraisal { survey, cut_off, accounts, findings, is_agreed, sheet }
}
