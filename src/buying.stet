// Tells controllers how fast each item is wearing out, and what to buy.
import json { Json }
import sql { Row }
import server/db { Tx }
import server/http
import server/verbs { Verbs }
import ./access { Controller, Holder }
import ./laundry { Kind }
import ./rules/wear { History, Pace }
import ./units { Days, Money }

pub fn add_routes(edit router: http.Router<Holder>) { router.query("GET /reports/buying", report) }

// Whole weeks, since hotels are busier on some days of the week.
const pace_days = 28

data Facts is Row {
  item_id: Int,
  name: Text,
  in_pool: Int,
  at_laundry: Int,
  par: Int,
  history: History,
  washed_lately: Size,
  first_wash: Moment?,
  last_pieces: Int?,
  last_cost: Money?,
}

data Advice is Json {
  item_id: Int,
  name: Text,
  in_pool: Int,
  at_laundry: Int,
  par: Int,  // the hotels' and the laundry's together
  washed: Int,
  discarded: Int,
  life_in_washes: Int,
  wearing_out: Int,
  to_buy: Int,
  estimated_cost: Money?,  // at the price of the last purchase, if there has been one
}

data Ahead is http.Query { days: Days = 30 }
data Report is Json { days: Int, items: List<Advice> }

fn report(controller: Controller, edit tx: Tx, ahead: Ahead) -> Report {
  now = Clock.now()
  all_facts = tx.all<Facts>("""
    select item.id as item_id, name, in_pool, at_laundry, rated_washes,
      laundry_par + (
        select coalesce(sum(par), 0)::bigint from {access.all_holdings(controller)}
        where holding.item_id = item.id) as par,
      records.*, latest.pieces as last_pieces, latest.cost as last_cost
    from {access.items()}
    cross join lateral (
      select coalesce(sum(pieces) filter (where kind = {Kind.wash}), 0)::bigint as washed,
        coalesce(sum(pieces) filter (where kind = {Kind.discard}), 0)::bigint as discarded,
        coalesce(sum(pieces) filter (
          where kind = {Kind.wash} and recorded_at > {now - pace_days * 24h}), 0)::bigint
          as washed_lately,
        min(recorded_at) filter (where kind = {Kind.wash}) as first_wash
      from {access.all_laundry_records(controller)} where laundry_record.item_id = item.id) records
    left join lateral (
      select pieces, cost from {access.purchases(controller)} where purchase.item_id = item.id
      order by purchase.id desc limit 1) latest on true
    order by item.id
    """)

  Report { days: ahead.days, items: all_facts.map(facts => facts.advice(now, ahead.days)) }
}

fn Facts.advice(self, now: Moment, days_ahead: Days) -> Advice {
  life_in_washes = wear.life_in_washes(@history, @in_pool)
  wearing_out = wear.expected_wear(@pace(now), life_in_washes, days_ahead)
  to_buy = wear.to_buy(@in_pool, @par, wearing_out)
  Advice {
    item_id: @item_id,
    name: @name,
    in_pool: @in_pool,
    at_laundry: @at_laundry,
    par: @par,
    washed: @history.washed,
    discarded: @history.discarded,
    life_in_washes,
    wearing_out,
    to_buy,
    estimated_cost: @cost_of(to_buy),
  }
}

// An item that was first washed lately is averaged over just the days since.
fn Facts.pace(self, now: Moment) -> Pace {
  whole_days = (now - (@first_wash else now)).seconds() / 86_400
  Pace { washed: @washed_lately, days: (whole_days + 1).clamp(1, pace_days) }
}

fn Facts.cost_of(self, pieces: Int) -> Money? {
  (try @last_cost).mul_div(pieces, try @last_pieces, :half_even)
}
