// Tells the user how a line was read. The numbers come first, since a narrow screen cuts the end.
import ./group { Charge }
import ./money
import ./reading { Meaning }

pub fn describe(meaning: Meaning) -> Text {
  match meaning {
    :blank => ""
    :section(name) => "Section: {name}"
    :dish(name, some((lowest, highest))) => "{money.format_range(lowest, highest)} · {name}"
    :dish(name, none) => "No price yet · {name}"
    :description(name) => "  describes {name}"
    :rule(name, terms, offered) =>
      "  {count(terms.least, min(terms.most, offered))} of {offered}{charge(terms.charge)} · {name}"
    :option(name, 0) => "    no charge · {name}"
    :option(name, cents) => "    +{money.format(cents)} · {name}"
    :problem(problem) => problem.message()
  }
}

pub fn count(least: Size, most: Size) -> Text {
  if least == most {
    "pick {least}"
  } else if least == 0 {
    "up to {most}"
  } else {
    "pick {least} to {most}"
  }
}

pub fn charge(charge: Charge) -> Text {
  match charge {
    :sum(0) => ""
    :sum(1) => ", cheapest is free"
    :sum(free) => ", {free} cheapest are free"
    :dearest => ", pay the dearest"
    :average => ", pay the average"
  }
}
