// What passes each way when one border replaces another.
import ./grid { cell_count }
import ./territory { Country, Territory }

// What stands on one cell.
pub data Plot { farms: u8 = 0, residents: u16 = 0 }
pub type Census = List<Plot> where it.size == cell_count

pub type Measure = land | farms | residents

pub fn Plot.amount(self, measure: Measure) -> u16 {
  match measure {
    :land => 1
    :farms => @farms
    :residents => @residents
  }
}

// One country's side of the exchange, in one measure.
pub data Account { before: Int = 0, gains: Int = 0, gives_up: Int = 0, after: Int = 0 }

pub fn Account.net(self) -> Int { @gains - @gives_up }

// Each country's account is added up separately, and it's proved that the two agree.
pub type Exchange { pub readonly aldory: Account, pub readonly brevia: Account }
  // What one country gains always equals what the other gives up.
  claim @aldory.gains == @brevia.gives_up and @brevia.gains == @aldory.gives_up
  // Nothing appears or vanishes on the way.
  claim @aldory.after == @aldory.before + @aldory.gains - @aldory.gives_up
  claim @aldory.after + @brevia.after == @aldory.before + @brevia.before

pub fn Exchange.side(self, country: Country) -> Account {
  if country == :aldory { @aldory } else { @brevia }
}

// How much changes hands, counting both ways.
pub fn Exchange.moved(self) -> Int { @aldory.gains + @brevia.gains }

// Whether both accounts have the right figures for this change of owners, in this measure.
pub spec fn Exchange.records(
  self,
  census: Census,
  before: Territory,
  after: Territory,
  measure: Measure,
) -> Bool {
  every country: Country {
    account = if country == :aldory { @aldory } else { @brevia }
    kept = total(census, before, after, measure, country, country)
    account.gains == total(census, before, after, measure, country.other(), country)
      and account.gives_up == total(census, before, after, measure, country, country.other())
      and account.before == kept + account.gives_up
      and account.after == kept + account.gains
  }
}

// How much stands on the cells that were `from`'s and become `to`'s.
spec fn total(
  census: Census,
  before: Territory,
  after: Territory,
  measure: Measure,
  from: Country,
  to: Country,
) -> Int {
  range_list(0, cell_count).sum(cell => {
    if before[cell] == from and after[cell] == to { worth(census[cell], measure) } else { 0 }
  })
}

// This is kept apart from `Plot.amount`, so that a slip there can't change the claims too.
spec fn worth(plot: Plot, measure: Measure) -> Int {
  match measure {
    :land => 1
    :farms => Int(plot.farms)
    :residents => Int(plot.residents)
  }
}

pub data Ledger { land: Exchange, farms: Exchange, residents: Exchange }

pub fn Ledger.new(census: Census, before: Territory, after: Territory) -> Ledger {
  claim never panics
  claim terminates
  claim result.land.records(census, before, after, :land)
  claim result.farms.records(census, before, after, :farms)
  claim result.residents.records(census, before, after, :residents)
  claim every measure: Measure { result.of(measure).records(census, before, after, measure) }

  // A country's land is the number of its cells on each map.
  claim every country: Country {
    result.land.side(country).before == before.count(it => it == country)
      and result.land.side(country).after == after.count(it => it == country)
  }

  Ledger {
    land: exchange(census, before, after, :land),
    farms: exchange(census, before, after, :farms),
    residents: exchange(census, before, after, :residents),
  }
}

pub fn Ledger.of(self, measure: Measure) -> Exchange {
  match measure {
    :land => @land
    :farms => @farms
    :residents => @residents
  }
}

fn exchange(census: Census, before: Territory, after: Territory, measure: Measure) -> Exchange {
  claim result.records(census, before, after, measure)

  settle(list_parcels(census, before, after, measure))
}

// One cell, as the ledger sees it.
type Parcel { was: Country, becomes: Country, amount: u16 }

fn list_parcels(
  census: Census,
  before: Territory,
  after: Territory,
  measure: Measure,
) -> List<Parcel> {
  claim result.size == cell_count
  claim every cell, parcel in result {
    parcel.was == before[cell]
      and parcel.becomes == after[cell]
      and parcel.amount == census[cell].amount(measure)
  }

  List.filled_by(cell_count, cell => {
    Parcel { was: before[cell], becomes: after[cell], amount: census[cell].amount(measure) }
  })
}

fn settle(parcels: [Parcel]) -> Exchange {
  claim result.aldory.gains == passing(parcels, :brevia, :aldory)
  claim result.brevia.gains == passing(parcels, :aldory, :brevia)

  Exchange { aldory: account_of(:aldory, parcels), brevia: account_of(:brevia, parcels) }
}

// The total on the cells that were `from`'s and become `to`'s.
spec fn passing(parcels: [Parcel], from: Country, to: Country) -> Int {
  parcels.sum(it => if it.was == from and it.becomes == to { Int(it.amount) } else { 0 })
}

fn account_of(country: Country, parcels: [Parcel]) -> Account {
  spec other = country.other()
  spec kept = passing(parcels, country, country)
  claim result.gains == passing(parcels, other, country)
  claim result.gives_up == passing(parcels, country, other)
  claim result.before == kept + result.gives_up and result.after == kept + result.gains

  var account = Account {}
  for at, parcel in parcels {
    // The account is right for the parcels that have been added so far.
    invariant account.gains == passing(parcels[..at], other, country)
    invariant account.before == passing(parcels[..at], country, country) + account.gives_up

    (had, has) = (parcel.was == country, parcel.becomes == country)
    if had { account.before += parcel.amount }
    if has { account.after += parcel.amount }
    if has and not had { account.gains += parcel.amount }
    if had and not has { account.gives_up += parcel.amount }
  }

  account
}
