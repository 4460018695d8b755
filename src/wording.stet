// Tells the user how a line was read. The numbers come first, since a narrow screen cuts the end.
import ./by_size { BySize, Cell }
import ./group { Charge }
import ./money { Cents }
import ./reading { Meaning, Offer }

pub fn describe(meaning: Meaning) -> Text {
  match meaning {
    :blank | :pending_rule => ""
    :section(name) => "Section: {name}"
    :sizes(names) => "Sizes: {names.join(" / ")}"
    :dish(name, prices, :same(_)) => "{price_range(prices)} · {name}"
    :dish(name, prices, :row(cells)) =>
      "{price_range(prices)} · {name} · {each_size(cells, cents => money.format(cents))}"
    :description(name) => "  describes {name}"
    :rule(name, :same(offer)) => "  {offer_words(offer)} · {name}"
    :rule(name, :row(cells)) => "  {each_size(cells, offer => offer_words(offer))} · {name}"
    :option(name, prices, is_sold_out) =>
      "    {if is_sold_out { "sold out · " } else { "" }}{surcharges(prices)} · {name}"
    :problem(problem) => problem.message()
  }
}

fn price_range(prices: (Int, Int)?) -> Text {
  if prices is some((lowest, highest)) {
    money.format_range(lowest, highest)
  } else {
    "No price yet"
  }
}

fn offer_words(offer: Offer) -> Text {
  (terms, offered) = (offer.terms, offer.offered)
  if offer.is_empty() { return "no options" }
  if offered == 0 { return "all sold out" }
  marked = if offer.sold_out > 0 { " ({offer.sold_out} more sold out)" } else { "" }
  "{count(terms.least, min(terms.most, offered))} of {offered}{marked}{charge(terms.charge)}"
}

fn surcharges(prices: BySize<Cents>) -> Text {
  match prices {
    :same(cents) => surcharge(cents)
    :row(cells) => each_size(cells, cents => surcharge(cents))
  }
}

fn surcharge(cents: Int) -> Text {
  if cents == 0 { "no charge" } else { "+{money.format(cents)}" }
}

fn each_size<T>(cells: [Cell<T>], word: fn(T) -> Text) -> Text {
  cells
    .map(cell => "{cell.size}: {cell.value.map(value => word(value)) else "not sold"}")
    .join(" / ")
}

pub fn count(least: Size, most: Size) -> Text {
  if least == most {
    "pick {least}"
  } else if least == 0 {
    "up to {most}"
  } else {
    "pick {least} to {most}"
  }
}

pub fn charge(charge: Charge) -> Text {
  match charge {
    :sum(0) => ""
    :sum(1) => ", cheapest is free"
    :sum(free) => ", {free} cheapest are free"
    :dearest => ", pay the dearest"
    :average => ", pay the average"
  }
}
