// The terms on which both governments will sign. Each is a limit on one figure.
import ./ledger { Ledger }
import ./roads { Road }
import ./survey { Survey }

pub type Term = enclaves | roads | land | farms | residents | markers

// `land` and `farms` are the most that either country may come out ahead by.
pub data Mandate { land: Int, farms: Int, residents: Int, markers: Int }

fn Mandate.limit(self, term: Term) -> Int {
  match term {
    :enclaves | :roads => 0
    :land => @land
    :farms => @farms
    :residents => @residents
    :markers => @markers
  }
}

pub data Finding { key term: Term, figure: Int, limit: Int }

pub fn Finding.is_met(self) -> Bool { @figure <= @limit }

pub fn Mandate.judge(self, survey: Survey, accounts: Ledger, all_roads: [Road]) -> List<Finding> {
  Term.all.map(term => {
    figure: Int = match term {
      :enclaves => survey.enclaves.size
      :roads => all_roads.count(road => road.crosses_repeatedly(survey.owners))
      :land => accounts.land.aldory.net().abs()
      :farms => accounts.farms.aldory.net().abs()
      :residents => accounts.residents.moved()
      :markers => survey.markers.numbers.size
    }

    Finding { term, figure, limit: @limit(term) }
  })
}
