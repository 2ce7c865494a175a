// What each of the farm's loads earns, what's at risk, and whether the old estimator disappoints.
import ./comparison { Letdown }
import ./grades { Money, Offer, Table, payment, price_of }
import ./lots { Lot }
import ./readings { Margins, Rounded }
import ./safety { SafeTable }

pub data AppraisedLoad {
  lot: Lot,
  readings: Rounded,
  offer: Offer?,
  paid: Money,
  safe_offer: Offer?,  // With no margins, it's the ordinary offer.
  at_risk: Money,
  promise: Offer?,
  letdown: Letdown?,
}

pub data Appraisal { table: Table, has_margins: Bool, loads: List<AppraisedLoad> }

pub fn Appraisal.new(table: Table, take lots: List<Lot>, margins: Margins? = none) -> Appraisal {
  safe_table = margins.map(given => SafeTable(table, given))
  var loads = List<AppraisedLoad>()
  loads.reserve(lots.size)
  for lot in take lots { loads.push(appraise(table, safe_table, lot)) }
  Appraisal { table, has_margins: safe_table is not none, loads }
}

fn appraise(table: Table, safe_table: SafeTable?, take lot: Lot) -> AppraisedLoad {
  readings = table.rounding.round_load(lot.readings)
  offer = table.best_offer(readings)
  paid = payment(price_of(offer), lot.kg)
  safe_offer = if safe_table is some(safe) { safe.offer_for_load(lot.readings) } else { offer }
  at_risk = paid - payment(price_of(safe_offer), lot.kg)
  promise = comparison.promise_for_load(table, lot.readings)
  letdown = comparison.letdown(table, readings, promise)
  AppraisedLoad { lot, readings, offer, paid, safe_offer, at_risk, promise, letdown }
}

pub fn Appraisal.count_letdowns(self) -> Int { @loads.count(load => load.letdown is not none) }

// Ten thousand of the dearest loads would overflow a Money.
pub fn Appraisal.cents_at_risk(self) -> i128 { @loads.sum(load => i128(load.at_risk.units)) }
