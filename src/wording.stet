// Tells the user how a line was read. The numbers come first, since a narrow screen cuts the end.
import ./by_size { Cell }
import ./group { Charge }
import ./money
import ./reading { Meaning, Offer }

pub fn describe(meaning: Meaning) -> Text {
  match meaning {
    :blank => ""
    :section(name) => "Section: {name}"
    :sizes(names) => "Sizes: {names.join(" / ")}"
    :dish(name, prices, :same(_)) => "{price_range(prices)} · {name}"
    :dish(name, prices, :row(cells)) =>
      "{price_range(prices)} · {name} · {each_size(cells, cents => money.format(cents))}"
    :description(name) => "  describes {name}"
    :rule(name, :same(offer)) => "  {offer_words(offer)} · {name}"
    :rule(name, :row(cells)) => "  {each_size(cells, offer => offer_words(offer))} · {name}"
    :option(name, :same(cents)) => "    {surcharge(cents)} · {name}"
    :option(name, :row(cells)) => "    {each_size(cells, cents => surcharge(cents))} · {name}"
    :problem(problem) => problem.message()
  }
}

fn price_range(prices: (Int, Int)?) -> Text {
  if prices is some((lowest, highest)) {
    money.format_range(lowest, highest)
  } else {
    "No price yet"
  }
}

fn offer_words(offer: Offer) -> Text {
  (terms, offered) = (offer.terms, offer.offered)
  if offered == 0 { return "no options" }
  "{count(terms.least, min(terms.most, offered))} of {offered}{charge(terms.charge)}"
}

fn surcharge(cents: Int) -> Text {
  if cents == 0 { "no charge" } else { "+{money.format(cents)}" }
}

fn each_size<T>(cells: [Cell<T>], word: fn(T) -> Text) -> Text {
  cells
    .map(cell => "{cell.size}: {cell.value.map(value => word(value)) else "not sold"}")
    .join(" / ")
}

pub fn count(least: Size, most: Size) -> Text {
  if least == most {
    "pick {least}"
  } else if least == 0 {
    "up to {most}"
  } else {
    "pick {least} to {most}"
  }
}

pub fn charge(charge: Charge) -> Text {
  match charge {
    :sum(0) => ""
    :sum(1) => ", cheapest is free"
    :sum(free) => ", {free} cheapest are free"
    :dearest => ", pay the dearest"
    :average => ", pay the average"
  }
}
