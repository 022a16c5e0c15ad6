// Each junction's balance sheet.
import ./ledger
import ./look { ScreenRow, run }
import ./timeline { Snapshot }
import ./yard { Yard }

pub fn rows(site: Yard, snapshot: Snapshot) -> List<ScreenRow> {
  heading = "In t/h. What a belt brings in was loaded onto it one travel time earlier."
  var page: List<ScreenRow> = [[run(heading, look.muted)]]
  for place in site.flow_order {
    if site.places[place].kind is :junction { page.append(balance_sheet(site, snapshot, place)) }
  }

  page
}

fn balance_sheet(site: Yard, snapshot: Snapshot, junction: Size) -> List<ScreenRow> {
  totals = snapshot.latest.current
  var incoming = List<Text>(), outgoing = List<Text>()
  for at, entry in totals.entries {
    name = site.belts[at].name
    if entry.to == junction {
      incoming.push("{name} {look.tons(totals.tons_per_hour(entry.delivered))}")
    }

    if entry.from == junction {
      outgoing.push("{name} {look.tons(totals.tons_per_hour(entry.loaded))}")
    }
  }

  var title: ScreenRow = [look.place(site.places[junction].name)]
  if snapshot.loop_at(junction) is some(found) {
    title.push(run(" going around again: "))
    title.append(look.loop_summary(found))
  }

  [
    title,
    side("in ", totals.tons_per_hour(ledger.arriving(totals.entries, junction)), incoming),
    side("out", totals.tons_per_hour(ledger.leaving(totals.entries, junction)), outgoing),
  ]
}

fn side(label: Str, total: F64?, terms: [Text]) -> ScreenRow {
  [run("  {label}"), run(look.tons(total).pad_start(8), look.strong), run(" = {terms.join(" + ")}")]
}
