// The text of the treaty, which is a draft until every term is met.
import ../atlas/appraisal { Appraisal }
import ../atlas/sheet { Sheet }
import ../rules/ledger { Ledger }
import ../rules/scraps { Scrap }
import ../rules/survey { Survey }
import ../rules/territory { Country }
import ../rules/tracts
import ./amounts { km, listed, square_km, times }
import ./directions
import ./places { Names }

pub data Article { title: Text, paragraphs: List<Text> }
pub data Treaty { title: Text, is_agreed: Bool, preamble: Text, articles: List<Article> }

pub fn Treaty.new(appraisal: Appraisal) -> Treaty {
  spec sheet = appraisal.sheet
  spec survey = appraisal.survey
  claim result.is_agreed == appraisal.is_agreed

  // After the two cessions, the first article has a clause for each tract, and nothing more.
  spec all_tracts = tracts.between(sheet.old_owners, survey.owners)
  claim result.articles[0].paragraphs.size == 2 + all_tracts.size
  claim every at, tract in all_tracts {
    (name, owner) = (places.tract_names(sheet, all_tracts)[at], tract.to)
    farms = tract.amount(sheet.census(), :farms).with_noun("farm", "farms")
    residents = tract.amount(sheet.census(), :residents).with_noun("resident", "residents")
    result.articles[0].paragraphs[2 + at]
      == "{name} passes to {owner.title}: {tract.cells.size.with_commas()}\u{a0}km², {farms} and {residents}."
  }

  // The second article has a clause for each enclave, which names the piece that surrounds it.
  spec names = Names(appraisal)
  claim every at, enclave in survey.enclaves {
    (name, host) = (names.pieces[enclave.head], names.pieces[enclave.host])
    result.articles[1].paragraphs[at]
      == "{name} belongs to {survey.owners[enclave.head].title}, and is surrounded by {host}."
  }

  // If there's none, one clause says so. The article ends with a clause for each scrap.
  spec all_scraps = scraps.find(sheet.old_owners, survey.pieces)
  spec first_on_scraps = max(survey.enclaves.size, 1)
  claim result.articles[1].paragraphs.size == first_on_scraps + all_scraps.size
  claim every at, scrap in all_scraps {
    (name, owner) = (names.scraps[scrap.head], survey.owners[scrap.head])
    result.articles[1].paragraphs[first_on_scraps + at]
      == "{name}, {scrap.cells.size.with_commas()}\u{a0}km², is cut off from the rest of {owner.title}."
  }

  is_agreed = appraisal.is_agreed
  unmet = appraisal.findings.filter(it => not it.is_met())
  verdict = if is_agreed {
    "have agreed as follows, and set their seals to it."
  } else {
    "have this draft before them. They don't yet agree on {listed(unmet.map(it => Text(it.term.name)))}."
  }

  Treaty {
    title: "{if is_agreed { "Treaty" } else { "Draft treaty" }} of {appraisal.sheet.title.replace("The ", "the ")}",
    is_agreed,
    preamble: "The Kingdom of Aldory and the Republic of Brevia, wishing to know where each of them ends, {verdict}",
    articles: articles(appraisal),
  }
}

fn articles(appraisal: Appraisal) -> List<Article> {
  Appraisal { sheet, survey, cut_off, accounts, .. } = appraisal
  names = Names(appraisal)
  var all: List<Article> = [
    Article {
      title: "The exchange",
      paragraphs: Country.all.map(giver => cession(sheet, survey, accounts, giver))
        + tract_clauses(sheet, survey),
    },
    Article {
      title: "Enclaves",
      paragraphs: enclave_clauses(names, survey) + scrap_clauses(names, survey, cut_off),
    },
    Article { title: "Roads", paragraphs: road_clauses(sheet, survey) },
    Article { title: "The border", paragraphs: border_clauses(survey) },
  ]

  for passage in directions.describe(appraisal) {
    all.push(Article {
      title: passage.title,
      paragraphs: [passage.opening] + passage.legs + [passage.closing],
    })
  }

  for index, edit article in all { article.title = "Article {index + 1}. {article.title}" }
  all
}

fn cession(sheet: Sheet, survey: Survey, accounts: Ledger, giver: Country) -> Text {
  land = accounts.land.side(giver).gives_up
  if land == 0 { return "{giver.title} cedes nothing." }
  farms = accounts.farms.side(giver).gives_up.with_noun("farm", "farms")
  residents = accounts.residents.side(giver).gives_up.with_noun("resident", "residents")
  villages = sheet.villages_passing_to(giver.other(), survey.owners)
  including = if villages.is_empty() { "" } else { " That includes {listed(villages)}." }
  "{giver.title} cedes {square_km(land)} to {giver.other().title}, with {farms} and {residents}.{including}"
}

fn tract_clauses(sheet: Sheet, survey: Survey) -> List<Text> {
  census = sheet.census()
  passing = tracts.between(sheet.old_owners, survey.owners)
  names = places.tract_names(sheet, passing)
  List.filled_by(passing.size, at => {
    tract = passing[at]
    farms = tract.amount(census, :farms).with_noun("farm", "farms")
    residents = tract.amount(census, :residents).with_noun("resident", "residents")
    "{names[at]} passes to {tract.to.title}: {square_km(tract.cells.size)}, {farms} and {residents}."
  })
}

fn enclave_clauses(names: Names, survey: Survey) -> List<Text> {
  if survey.enclaves.is_empty() { return ["Neither country keeps an enclave in the other."] }
  survey.enclaves.map(enclave => {
    (name, host) = (names.pieces[enclave.head], names.pieces[enclave.host])
    "{name} belongs to {survey.owners[enclave.head].title}, and is surrounded by {host}."
  })
}

fn scrap_clauses(names: Names, survey: Survey, cut_off: [Scrap]) -> List<Text> {
  cut_off.map(scrap => {
    (name, owner) = (names.scraps[scrap.head], survey.owners[scrap.head])
    "{name}, {square_km(scrap.cells.size)}, is cut off from the rest of {owner.title}."
  })
}

fn road_clauses(sheet: Sheet, survey: Survey) -> List<Text> {
  sheet.roads.map(road => {
    match road.crossings(survey.owners).size {
      0 => "The {road.name} lies wholly in {survey.owners[road.cells[0]].title}."
      count => "The {road.name} crosses the border {times(count)}."
    }
  })
}

fn border_clauses(survey: Survey) -> List<Text> {
  if survey.legs.is_empty() { return ["No border runs through this map."] }
  extent = "The border runs for {km(survey.border_length())}, and has {survey.markers.numbers.size} markers."
  [extent, directions.how_to_read]
}

pub fn Treaty.plain_text(self) -> Text {
  body = @articles.map(article => "{article.title}\n{article.paragraphs.join("\n")}\n")
  "{@title}\n\n{@preamble}\n\n{body.join("\n")}".replace(places.no_break_space, " ")
}
