// Whatever stops a line from being read. Any one of these blocks the export.

// A number that could be a size or a price, and the bytes of the line that it's at.
pub data Query { number: Text, start: Size, end: Size }

pub type Answer = size | price

// Returns what to write in the number's place. The answer is kept in the text, and so is saved with
// it and is never asked for again.
pub fn Query.settled(self, answer: Answer) -> Text {
  match answer {
    :size => "\"{@number}\""
    :price => "R$ {@number}"
  }
}

pub type Problem =
  | size_or_price(Query)
  | bad_price(Text)
  | run_together(Text)
  | joined_to_name(Text)
  | no_amount
  | negative_price
  | percentage
  | price_by_weight
  | price_in_centavos
  | typed_starting_price
  | several_prices
  | words_after_price
  | no_name
  | unknown_words(Text)
  | priced_rule
  | counts_measure
  | how_many
  | halves_not_charged
  | contradiction
  | too_few_options(demanded: Size, offered: Size)
  | too_few_left(demanded: Size, offered: Size, sold_out: Size)
  | no_options
  | repeated_option(Text)
  | one_option_or_two
  | each_on_free
  | each_before_price
  | unclear_slash
  | open_bracket
  | rule_or_option
  | dish_or_group
  | dish_or_extra
  | charge_of_other_group
  | after_unclear_offer
  | mixed_options
  | inside_option
  | option_without_rule
  | surcharge_without_rule
  | no_dish_above
  | no_price
  | free_order
  | too_few_sizes
  | priced_sizes
  | sizes_under_dish
  | unused_sizes
  | no_sizes_line
  | row_length(entries: Size, sizes: Size)
  | broken_row
  | broken_counts
  | fraction_for_count
  | row_in_list
  | in_no_size
  | misplaced_mark
  | in_size(size: Text, problem: Problem)

// A query is left as it is, since it's about what was typed and is answered there.
pub fn Problem.in_size_of(take self, size: Text?) -> Problem {
  if size is some(name) and self is not :size_or_price(_) { :in_size(name, self) } else { self }
}

// Says what's wrong, and then how to mend it.
pub fn Problem.message(self) -> Text {
  match self {
    :size_or_price(query) => "Is {query.number} a size or a price?"
    :bad_price(digits) =>
      "{digits} isn't a price. Write whole cents, under a billion reais, as in 1.250,90."
    :run_together(digits) =>
      "{digits} isn't one number. Put a space after the comma that ends a price."
    :joined_to_name(digits) => "{digits} touches the name. Put a space where the name ends."
    :no_amount => "R$ needs an amount after it."
    :percentage => "A price can't be a percentage. Give it in reais."
    :price_by_weight => "A price can't be by weight. Say how much is sold, as in 1 kg."
    :price_in_centavos => "Give the price in reais, as in 0,50."
    :negative_price => "A price can't be negative. If the dash isn't a minus, put a space after it."
    :typed_starting_price =>
      "Don't type a starting price. Give the real prices, and it's worked out."
    :several_prices =>
      "More than one price. Put a sizes line above, as in 'tamanhos: P, G', then type 5,00 / 8,00."
    :words_after_price => "The price has to come last. A description goes on its own line, after >."
    :no_name => "This needs a name."
    :unknown_words(words) =>
      "Can't follow '{words}' in a rule. If it's part of a name, put that in double quotes."
    :priced_rule =>
      "A rule can't have a price. Give each its own line, or put a name like this in double quotes."
    :counts_measure => "A rule can't count people, time, weight or volume. Make it a description: start the line with >. If it's a name, put it in double quotes."
    :how_many => "How many may be chosen? Add 'choose 2', 'up to 3' or 'optional'."
    :halves_not_charged =>
      "How are halves charged? Add 'charged at the dearer half' or 'charged at the average'."
    :contradiction => "This rule contradicts itself, or leaves nothing to choose."
    :too_few_options(demanded, offered) =>
      "Demands {demanded} but offers {offered}. List more options, or ask for fewer."
    :too_few_left(demanded, offered, sold_out) => "Demands {demanded} but offers {offered}, with {sold_out} sold out. List more options, or ask for fewer."
    :no_options => "This group has no options. List them directly below it."
    :repeated_option(name) => "{name} is listed twice in this group."
    :one_option_or_two =>
      "Does the list end in one option or two? Use a comma for two, or double quotes for one."
    :each_on_free => "'Cada' or 'each' would charge for an option that says it's free. If it is, list it first and type 0,00 after it. If not, put its name in double quotes."
    :each_before_price => "In a list, 'cada' or 'each' goes after its price, as in 3,00 cada."
    :unclear_slash =>
      "Does the slash start another option? If so, use a comma. A price can't have a unit."
    :open_bracket => "A bracket in this list isn't closed."
    :rule_or_option =>
      "A rule or an option? Put a name in double quotes. Type a rule as in F1, with no dash."
    :dish_or_group =>
      "Put a dish's rule on the line below it, with no colon between, or give a group one name."
    :dish_or_extra =>
      "An extra? List it under a rule such as 'extras'. For a dish, put the name in double quotes."
    :charge_of_other_group =>
      "This may be about an earlier group. Put it directly under the rule that it belongs to."
    :after_unclear_offer =>
      "Does the offer above start a group? If so, give it a count. If not, move it up to its rule."
    :mixed_options =>
      "An option above has no dash. Give all of a group's options one, or none of them."
    :inside_option => "An option can't have choices of its own. Line this up with the option above, or start it with > to make it a description."
    :option_without_rule => "This option needs a rule above it, such as 'choose one' or 'extras'."
    :surcharge_without_rule =>
      "A price with a plus is an option's. Put a rule such as 'extras' above it, or drop the plus."
    :no_dish_above => "This belongs under a dish, with no blank line between them."
    :no_price => "No price. If this is a heading, start it with #. If it's a description, with >."
    :free_order =>
      "This could be ordered for nothing. Give it a price, or require a choice that has one."
    :too_few_sizes => "A sizes line needs two or more names, as in 'tamanhos: P, M, G'."
    :priced_sizes => "A sizes line has no prices. Give them to each dish, as in 5,00 / 8,00."
    :sizes_under_dish => "A sizes line goes above its dishes, after a heading or a blank line."
    :unused_sizes => "No dish below uses these sizes. Give one a row, as in 5,00 / 8,00."
    :no_sizes_line => "A row needs a sizes line above it in its section, as in 'tamanhos: P, M, G'."
    :row_length(entries, sizes) =>
      "This row has {entries} entries for {sizes} sizes. Give one for each size."
    :broken_row =>
      "A slash here has no price on one side. Give each size a price, or - if not sold."
    :broken_counts =>
      "A row of counts needs a number for each size, as in 1 / 2 / 3. With no spaces, 1/2 is half."
    :fraction_for_count =>
      "A fraction isn't a count. Type 1 / 2, with spaces, to give each size its own."
    :row_in_list => "A list can't have a row of prices. Put each option on a line of its own."
    :in_no_size => "This isn't sold in any size. Give it a price in one that the dish has."
    :misplaced_mark => "To mark an option sold out, put (esgotado) or (sold out) just after its name, price or row. Nothing else can be marked."
    :in_size(size, problem) => "In {size}: {problem.message()}"
  }
}
