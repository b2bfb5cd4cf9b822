// The terms on which both governments will sign. Each is a limit on one figure.
import ./ledger { Exchange, Ledger }
import ./roads { Road }
import ./scraps { Scrap }
import ./survey { Survey }

pub type Term = enclaves | scraps | roads | land | farms | residents | markers

// `land` and `farms` are the most that either country may come out ahead by.
pub data Mandate { land: Int, farms: Int, residents: Int, markers: Int }

fn Mandate.limit(self, term: Term) -> Int {
  match term {
    :enclaves | :scraps | :roads => 0
    :land => @land
    :farms => @farms
    :residents => @residents
    :markers => @markers
  }
}

pub data Finding { key term: Term, figure: Int, limit: Int }

pub fn Finding.is_met(self) -> Bool { @figure <= @limit }

pub spec fn Mandate.is_kept(
  self,
  term: Term,
  survey: Survey,
  cut_off: [Scrap],
  accounts: Ledger,
  all_roads: [Road],
) -> Bool {
  match term {
    :enclaves => survey.enclaves.is_empty()
    :scraps => cut_off.is_empty()
    :roads => every road in all_roads { not road.crosses_repeatedly(survey.owners) }
    :land => neither_loses_over(accounts.land, @land)
    :farms => neither_loses_over(accounts.farms, @farms)
    :residents =>
      accounts.residents.aldory.gives_up + accounts.residents.brevia.gives_up <= @residents
    :markers => survey.markers.numbers.size <= @markers
  }
}

spec fn neither_loses_over(exchange: Exchange, most: Int) -> Bool {
  exchange.aldory.before - exchange.aldory.after <= most
    and exchange.brevia.before - exchange.brevia.after <= most
}

spec fn greater_loss(exchange: Exchange) -> Int {
  max(
    exchange.aldory.before - exchange.aldory.after,
    exchange.brevia.before - exchange.brevia.after,
  )
}

pub fn Mandate.judge(
  self,
  survey: Survey,
  cut_off: [Scrap],
  accounts: Ledger,
  all_roads: [Road],
) -> List<Finding> {
  claim every term: Term { result.count(it => it.term == term) == 1 }
  claim every finding in result {
    finding.is_met() == @is_kept(finding.term, survey, cut_off, accounts, all_roads)
  }

  // Each figure is the true one, and not merely on the right side of its limit.
  claim every finding in result {
    finding.figure == match finding.term {
      :enclaves => survey.enclaves.size
      :scraps => cut_off.size
      :roads => all_roads.count(road => road.crosses_repeatedly(survey.owners))
      :land => greater_loss(accounts.land)
      :farms => greater_loss(accounts.farms)
      :residents => accounts.residents.aldory.gives_up + accounts.residents.brevia.gives_up
      :markers => survey.markers.numbers.size
    }
  }

  Term.all.map(term => {
    figure: Int = match term {
      :enclaves => survey.enclaves.size
      :scraps => cut_off.size
      :roads => all_roads.count(road => road.crosses_repeatedly(survey.owners))
      :land => accounts.land.aldory.net().abs()
      :farms => accounts.farms.aldory.net().abs()
      :residents => accounts.residents.moved()
      :markers => survey.markers.numbers.size
    }

    Finding { term, figure, limit: @limit(term) }
  })
}
