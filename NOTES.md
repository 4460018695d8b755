# Notes

## Rules that must always hold
1. The starting price is what I'd pay, in whole cents, for an order that the restaurant would really take, required extras included. No order that I can place costs less than that, or more than the highest price shown, and some order costs the highest.
2. A menu with a group that demands more choices than it offers is never exported, even when a rule about something else follows that group's.
3. A number that could be a size or a price is never guessed at. I'm asked, and nothing is exported until I answer.
4. No line that I typed is silently left out of the export. If it can't be read, I'm told, and nothing is exported.
5. The reading, my trial order and the export agree on every price, and a trial order has no total unless it can be placed.
6. What I typed is in a file when I leave, however I leave, if the editor can write either the menu's file or a new one.
7. Each size is exported just as that dish would be if I typed it alone, with that size's prices and counts. No price or count ever comes from another size.
8. A sold-out option is still in the export, at the price that I typed, and only the options that I marked are sold out.
9. These are followed as I typed them, or refused, and never exported at another price: a minimum or a maximum, a rule that counts people, time, weight or volume, a rule or an offer that names something else than its neighbour, a line indented below an option, and a "cada" that reaches something free or comes before its price.

## Other rules

### Numbers and prices
- A number's size never decides what it is, so `X-Burger 25` is queried just as `Pizza 35` is.
- A number with two decimal places is a price, unless litres or kilos follow it. `Picanha 89,90 kg`, with no other price, is queried.
- A plural is a word of four letters or more that ends in s, apart from "apenas", "grátis", "mais", "menos", "simples", "plus" and "less". So `Bacon +3 apenas` is queried.
- An item number (`12. Calabresa`, `12 - Calabresa`, `nº 2`, `#1`), a number joined to letters (`7Up`), `1/2`, and `1` before a word are parts of a name. So `- 5 - Bacon`, `+5 - Bacon`, `- Coxinha 5 un` and `- Bacon RS3` are free options, shown as "no charge". `3,5 - Bacon` is queried. A separate capital G isn't grams, since it may be "grande".
- A name and a rule don't know all the same units. `Pizza 35 cm` is a name, and `até 2 unidades` is a rule. `até 30 cl` is refused for counting a volume, but the 30 of `Chope 30 cl` is queried.
- A comma with no space after it is part of a number. So in a list, `lata 5,600 ml` is one size, as `Coca 0,750 L` is, though the 5 is queried once it has a space. `lata 5,00,600 ml` is refused until it has one.
- A number is queried before a word that may be about money, as in `3rs`, `2 contos`, `1 extra` or `1 a mais`. With no price beside them, `50% a mais` and `-10%` are refused, but `cacau 70%` is a name.
- A number with a comma or a point is refused if it touches the word before it, as in `Burger20,00`.
- The answer to a query is written into the text, as `R$ 35` or `"35"`.
- A price is under a billion reais. `R$ 1.250` is 1250 reais. Percentages, prices given as `50 centavos`, and two prices on a line that aren't a row are refused.
- Discounts, starting prices and prices by weight are refused. They're known by a minus just before the price, by a plus after it, as in `30,00+`, or by words before it such as "desconto de", "menos", "a partir de", "desde" or a "kg" with no amount, unless those are in quotes.
- An option with no price costs nothing. A dish with no price is refused if it could be ordered for nothing. To give one away, type `0,00`.
- A plus is just before a price if only spaces or opening brackets come between them. So a dish whose name ends in a plus goes in quotes, as in `"Combo +" 25,00`.
- `Adicional de bacon 3,00`, `Adicional - bacon 3,00` and `Bebida: coca, suco 3,00` are dishes. An option may say that it's optional, or be called `Adicional`.

### Options and lists
- Options need no dash. Without dashes they run to the next blank line, rule or heading, or until a line is indented less than the first of them and no more than their rule. A tab counts as it looks on the screen. With dashes, a line that has none is the next dish.
- Whether a line is inside an option goes by where each starts, which is at its dash if it has one. Of several such lines, the first is marked.
- A line is set out as an option if it has the dash or the indent of a group's options, and not its rule's. A dashed line straight after a rule with no dash counts too.
- An option with no price is refused if it says "required", says only "optional", is a title such as `Bebidas:`, `Adicionais` or `Molhos opcionais`, or compares prices, as `* you pay for the dearer half` does. So is one that's a rule and its list.
- A group with no options, or with the same option twice (ignoring case and accents), is refused. One that allows more than it offers is exported with the lower `max`.
- A list may follow a title and a rule, as in `Adicionais: escolha 1: ovo, bacon`, even if the title is a rule by itself.
- A list isn't split inside brackets, or at `c/`, `s/` or `w/` unless the size M or G follows. `C/`, `S/`, `W/` and `p/` are the same, but are refused with no space after them, and `P/` is refused unless M or G follows. A list is also refused for an open bracket, or a slash that joins a price to something unpriced, as in `5,00/un`.
- Only "e" and "and" put a list's last option in doubt, and "é" and "&" don't. Round and square brackets both hide them. In `rice, beans, and salad`, the last option is called "and salad".
- `3,00/cada`, `3,00, cada` and `3,00 (cada)` are read as `3,00 cada`. In a list, `cada um 3,00` and `each at 3,00` are refused as `cada 3,00` is. Outside one, a "cada" before the price is only part of the name.
- An option says that it's free even if the word has a hyphen, as in `sugar-free`, so "cada" can't price it. "Incluído" does that too, but unlike "incluso" it makes no offer in a rule.
- Lines of description are joined with a space. One below a list describes its last option.

### A rule's words
- A rule with a word that isn't understood, or with a price, is refused. So a dish whose name reads as a rule, such as `Escolha do chef`, goes in quotes.
- A group's name is refused if it has a known word about paying or about how many, as in `vale o menor valor` or `ou nenhum`, unless it's in quotes. So is `choose 2+`. Any other word, as in `escolha 2 sabores em promoção`, is shown as part of the name and changes no price.
- Counts above ten are written in digits.
- With no count, "choose", "required" or "optional" on a singular noun means one, or for "optional" none or one. "Optional" on a plural means any number, and "choose your sides" is refused. A name with a plural anywhere in it is plural, so `Molho das batatas (opcional)` allows any number.
- "Choose 2, optional" means up to two. A name with "opcionais" in it makes its group optional.
- A point, a colon, "de" or "of" may come between any word for a minimum or a maximum and its count, as in `mín: 2`, `no máx. de 3` or `um mínimo de 2`. A number before "reais" isn't such a count.
- After a name, `Max:` or `Max de`, with no accent or point, is more of the name if its number has a unit, or a price follows with no list. So `Pepsi Max de 2 litros` and `Combo Max: 2 burgers 40,00` aren't rules.
- An offer can't count a measure either, as `2 litros grátis` does. A rule that doesn't say "choose" is refused even if the measure is apart from its count, as in `Pessoas: 2 a 3` or `Serve até 3`. A measure in double quotes is only a name. `Pessoas: escolha 1`, `escolha 1 G` and `choose 1 pound cake` are groups, and so is `2 a 3 dias`.
- `até 3 pessoas` is refused on a line of its own, unless it has a price or is set out as an option. In a list or after a name, it's only a name.
- "Média", "médio" and "maior" are sizes too. At the end of a clause they're a charge only after "pela", "pelo" or a word about paying, so `escolha 2 batatas (média)` is refused.
- "Half and half" has to say how it's charged.
- A group is the flavours if it's half and half, or its name has "sabor" or "flavour", singular or plural.
- A group is named as extras are if its name's first or last word is "extras", "add-ons", "toppings", "adicionais", "opcionais" or "acréscimos", or the singular. "Coberturas" and "complementos" are read as "toppings" is everywhere, but their singulars are ordinary nouns. So `até 2 sabores extras, cobra-se o mais caro` may be left empty, and `até 1 cobertura, pela média` may not.

### Titles, and which group a rule belongs to
- After a title, the noun that's counted is the first word of a name in Portuguese, and the last in English, leaving out what follows a word such as "de" or "for". So `Pizza (escolha 2 sabores de pizza)` counts flavours, and is refused. "Opção de carne" and "tipo de carne" count meat. An offer counts its noun too, so `Açaí (primeira cobertura grátis)` is refused.
- A title is a rule by itself if it's one plural word for extras, or is like `Borda (opcional)`.
- In comparing names, a hyphen parts words, and the A of "combo A" is a word. "Extra large" is a size and not a word for extras, and "frutas extras" doesn't mean the same as "adicionais".
- A title doesn't make two other names the same, so `1 pizza broto grátis` doesn't add to `Pizzas (escolha 1 pizza grande)`. Nor does it add to `Pizzas grandes: escolha 1`.
- "First topping free" by itself starts an optional, unlimited group. Before or after the options of a group whose name means the same, or if either has no noun, it adds to that group. So `primeiro grátis` at the foot of a dish goes to the group just above it.
- Below a group's options, an offer or a charge whose name adds words to the group's, or starts with a word for extras where the group's doesn't, starts a group unless both names have the same first four letters. So `1 pão de alho grátis` doesn't add to `escolha 1 pão` there.
- An offer that has a noun, and adds to a group from below its options, has to end the dish unless one name starts with the whole of the other, or both start with words for extras. A line straight below it is refused, as it is below `primeiro pão grátis` for `escolha 2 pães`.
- A line that only charges the dearest or the average goes to the first group or the flavours above it, even if another rule follows it. One that names a new group, as `adicionais, pela média` may, starts it.
- An offer that says "sabor" or "flavour" is refused if it would add to another group after its options, in a dish that has flavours.

### Sizes
- Under a dish, `Tamanhos:` alone or before a rule, as in `Tamanhos: escolha 1`, is a group's title and not a sizes line.
- Sizes are checked as a list's options are: `P` and `p` are the same, `300` is queried, and `P, M e G` is refused. A sizes line isn't called unused while a dish below it has a problem.
- A row of prices comes last on its line. An entry may have its own plus, `R$` or "reais", which marks that entry alone, apart from `R$` before the first price. Any of `-`, `–` and `—` means not sold. A dash with no slash after it, as in `Mussarela - 30,00 / 40,00`, isn't an entry.
- Below a sizes line, a slash beside a price is refused unless it's part of a row or of `3,00/cada`, since an entry may be missing, as in `Camarão / / 75,00`.
- A count in a row may be a word, but not a dash. Below a sizes line, `até 4 / 2 grátis` is a row, and is refused, and so is `1/2/3` until its slashes have spaces. With no sizes line, the slash of `até 4 / 2 grátis` is a comma.
- `até 0` leaves nothing to choose, so `até 0 / 1 / 1` is refused even if the first size has none of the group's options. `até 1` drops the group there.
- Below a sizes line, a fraction for a count is refused even if its dish has no row, and in an offer too, as in `primeiros 1/2 grátis`. So is a line that would be a rule with a number there, as `até 1/2 molhos` would, unless it's set out as an option. `escolha 1 porção de 1/2 kg` and `Pizza (1/2 a 1/2)` have fractions only in their names.
- A bare number is queried even in a size that the dish leaves out.
- Which group a line belongs to is the same in every size. A line that would add to a rule in one size, and contradict it in another, is refused.
- An option may be typed twice in a group if no size has both.
- A line with a problem in several sizes names the first. One in a group with no row names none.
- A dish with sizes counts once in the number of dishes at the top of the screen.
- The trial order starts as the lowest order over all sizes. Of two sizes that tie, L and H choose the first. A choice that's dropped on changing size doesn't come back, and nothing is chosen in its place.

### Sold out
- A sold-out option is checked as any other is, and takes and gives a price with "cada".
- A group whose options are all sold out, in a size or altogether, isn't dropped. If it's optional, it's exported with them, and with a `max` of 0.
- A mark is for one option, even in the plural or after "cada". If an option is typed twice, for different sizes, each line has its own mark.
- A mark is refused in the middle of a name, a price or a row, after a slash, or if the option has another. So are `[esgotado]`, `(sold-out)` and `Bife-esgotado`. Other words, such as "esgotou" or "acabou", are only part of a name.

### Files
- The menu is saved every second and on leaving, as UTF-8 with LF line ends. A file that isn't UTF-8 isn't opened.
- If something else changes the menu's file, saving stops until Ctrl-O overwrites it. A menu that can't be saved on leaving is written to a new file and printed, and the exit code is 1 unless a signal ended the editor.
- A folder or a link called `unsaved-menu-1.txt` takes that number, as a file does. Ctrl-C and other signals to stop are ignored once the last save has begun.
- The file is checked on Ctrl-S and Ctrl-E, and on leaving if anything was typed, even if it was saved before. One that has been removed is written again.
- After a disk error the menu is saved again, even if it has been undone to what was last saved.
- A blocked export leaves the earlier export as it was, and an export never replaces the menu that's open. A menu's file that doesn't exist isn't made until something is typed.
