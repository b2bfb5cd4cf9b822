// How a painting stands against a sheet's terms, measured from its old border.
import ../rules/ledger { Ledger }
import ../rules/mandate { Finding }
import ../rules/scraps { Scrap }
import ../rules/survey { Survey }
import ../rules/territory { Territory }
import ./sheet { Sheet }

pub data Appraisal {
  survey: Survey,
  cut_off: List<Scrap>,
  accounts: Ledger,
  findings: List<Finding>,
}

pub fn Appraisal.new(sheet: Sheet, owners: Territory) -> Appraisal {
  survey = Survey(owners)
  cut_off = scraps.find(sheet.old_owners, survey.pieces)
  accounts = Ledger(sheet.census(), sheet.old_owners, owners)
  findings = sheet.mandate.judge(survey, cut_off, accounts, sheet.roads)
  Appraisal { survey, cut_off, accounts, findings }
}
