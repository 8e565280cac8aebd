// What the customer is told. The printed sheet and the plain text are both made from this.
import ./advice { advise }
import ./evidence { all_fit, loss_in }
import ./job { Details }
import ./limits { Losses }
import ./shares { shares }
import ./survey { Survey }
import ./words/findings { heading, not_confirmed }
import ./words/phrases { listed, names_of }
import ./words/rows { rows }

const days_in_month = 30

pub data Item { key label: Text, text: Text }

pub fn particulars(details: Details, survey: Survey, date: Str) -> List<Item> {
  meter = survey.meter
  without_blanks([
    Item { label: "Customer", text: details.customer },
    Item { label: "Address", text: details.address },
    Item { label: "Date", text: date },
    Item { label: "Plumber", text: details.plumber },
    Item { label: "One turn of the dial", text: "{meter.per_turn} {meter.unit.label}" },
  ])
}

// The flow that the report quotes. It's only a floor until a trusted reading has every valve open.
data Waste { flow: Int, is_floor: Bool }

// Returns none unless the trusted readings show a loss.
fn estimate_waste(survey: Survey) -> Waste? {
  spec bounds = survey.diagnosis.total
  spec trusted = survey.diagnosis.trusted
  claim (result is none) == (bounds.least <= 0)
  claim if result is some(quoted) {
    quoted.is_floor == every reading in trusted { reading.wet.has(false) }
  }

  // An estimate is the flow that was timed, or else the nearest that the other readings allow.
  claim if result is some(quoted) and survey.open_flow() is some(timed) {
    bounds.hold(quoted.flow, 1) and every flow: Int {
      if bounds.hold(flow, 1) { (quoted.flow - timed).abs() <= (flow - timed).abs() }
    }
  }

  // If the trusted readings are right, the customer is never told of waste where there's none, nor
  // given a floor that's above the true loss.
  claim every losses: Losses {
    lost = loss_in(survey.diagnosis.rulings.map(_ => true), losses)
    if result is some(quoted) and all_fit(trusted, losses) {
      lost > 0 and if quoted.is_floor { quoted.flow * losses.divisor <= lost }
    }
  }

  total = survey.diagnosis.total
  if total.least <= 0 { return none }
  timed = survey.open_flow() else return Waste { flow: total.least, is_floor: true }

  // The other readings may have narrowed the range until the timed flow lies just outside it.
  Waste { flow: max(min(timed, total.most else timed), total.least), is_floor: false }
}

pub fn waste(survey: Survey) -> List<Item> {
  claim match estimate_waste(survey) {
    none => result.is_empty()
    some(quoted) => result.first() is some(item)
      and item.text
        == if quoted.is_floor {
          "at least {survey.meter.describe_flow(quoted.flow, :floor)}"
        } else {
          "about {survey.meter.describe_flow(quoted.flow, :half_up)}"
        }
  }

  Waste { flow, is_floor } = estimate_waste(survey) else return []
  meter = survey.meter
  hedge = if is_floor { "at least" } else { "about" }
  rounding: Round = if is_floor { :floor } else { :half_up }
  monthly = meter.daily_volume(flow * days_in_month).figure(rounding)
  cost =
    meter.daily_cost(flow * days_in_month).map(it => "{hedge} {meter.currency}{it.money(rounding)}")
  without_blanks([
    Item { label: "Estimated waste", text: "{hedge} {meter.describe_flow(flow, rounding)}" },
    Item { label: "In {days_in_month} days", text: "{hedge} {monthly} {meter.unit.shown_as}" },
    Item { label: "Cost for {days_in_month} days", text: cost else "" },
  ])
}

pub fn remarks(details: Details, survey: Survey) -> List<Item> {
  closed = survey.pipes.branches.filter(branch => branch.is_shut(survey.log.current.closed))
  seized = survey.pipes.branches.filter(branch => branch.is_seized)
  without_blanks([
    Item { label: "Cleared", text: cleared(survey) },
    Item { label: "Retest needed", text: doubts(survey) },
    Item { label: "Valves left closed", text: listed(closed.map(branch => branch.name)) },
    Item { label: "Valves that won't close", text: listed(seized.map(branch => branch.name)) },
    Item { label: "Plumber's notes", text: details.notes },
  ])
}

pub fn method(survey: Survey) -> Text {
  how = if survey.pipes.has_valves() {
    "With every faucet off, the meter was timed while valves were closed in turn. "
      + "A branch is the pipe and fixtures from the valve that it's named for, as far as the next valves. "
      + "The service line starts at the meter."
  } else {
    "With every faucet off, the meter was timed. No valves were listed, so the whole property was tested as one branch."
  }

  "{how} The amounts assume that the leak runs steadily all day."
}

pub fn as_text(details: Details, survey: Survey, date: Str) -> Text {
  // It has the waste and each share with its amount, and so names every branch that isn't cleared.
  claim every item in waste(survey) { result.contains(item.text) }
  claim every share in shares(survey) {
    result.contains(
      "{share.verdict.label}: {share.names}, {survey.meter.describe_loss(share.loss)}"
    )
  }

  claim every branch, ruling in survey.diagnosis.rulings {
    ruling.verdict == :cleared or result.contains(survey.pipes.branches[branch].name)
  }

  // While there's a step still to take, the customer is warned.
  claim advise(survey) == :finished or result.contains(not_confirmed)

  amounts = shares(survey)
    .map(share => "{share.verdict.label}: {share.names}, {survey.meter.describe_loss(share.loss)}")
  readings =
    rows(survey).map(it => "{it.number}. {it.valves}: {it.seen}, {it.flow_text} ({it.label})")

  paragraphs: List<Text> = [
    "LEAK REPORT\n{lines(particulars(details, survey, date))}",
    heading(survey).text(),
    lines(waste(survey)),
    amounts.join("\n"),
    lines(remarks(details, survey)),
    readings.join("\n"),
    method(survey),
  ]

  paragraphs.filter(paragraph => not paragraph.is_empty()).join("\n\n")
}

fn cleared(survey: Survey) -> Text {
  branches = survey.branches_ruled(:cleared)
  most = branches.filter_map(it => survey.diagnosis.rulings[it].loss.most).max() else return ""
  "{names_of(branches, survey)}. A loss of up to {survey.meter.describe_flow(most, :ceiling)} in a cleared branch could have gone unseen."
}

fn doubts(survey: Survey) -> Text {
  match survey.doubted().map(entry => "{entry.number()}") {
    [] => ""
    [number] => "Reading {number} is in doubt, and no branch was cleared on its evidence."
    numbers =>
      "Readings {listed(numbers)} are in doubt, and no branch was cleared on their evidence."
  }
}

fn lines(items: [Item]) -> Text {
  claim every item in items { result.contains(item.text) }

  items.map(item => "{item.label}: {item.text}").join("\n")
}

fn without_blanks(items: [Item]) -> List<Item> { items.filter(item => not item.text.is_blank()) }
