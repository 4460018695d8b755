# Reviews

## 2027-01-07, of 485040a

I ran about 130 hand-written menus through the built program and read their exports: sold-out marks in lines, lists and rows, fractions, offers, ordinary text that looks like a rule, and the gaps that README.md and NOTES.md name. I tried the trial order across sizes, links between the two files, a file cut short, two editors on one file, a missing folder and undo after a save. Sixty random menus with random keys, on screens down to one cell, caused no panic. A menu of 20,000 dishes opens and exports in half a second.

I found no bug in the sold-out mark, the pricing, the trial order or saving. The bugs are all in how a line is read.

### Bugs, worst first

Bugs 1 to 3 have since been fixed.

Here " | " is a new line. Each of these menus exports with no problem or query.

1. **A count after `mín.` or `máx.` is ignored.**
   - Input: `Prato 20,00 | Acompanhamentos (mín. 2 opções): farofa, salada, fritas 4,00 cada`
   - Right: R$ 28,00 to R$ 32,00, as it is without the point, or a refusal. The starting price includes required extras (SPEC.md).
   - Got: Prato at R$ 20,00 with no group, and a dish called `Acompanhamentos (mín. 2 opções): farofa, salada, fritas` at R$ 4,00.
   - Likewise, `Prato 20,00 | Complementos | mín. 2 itens | Granola 2,00 | Paçoca 3,00 | Morango 4,00` starts at R$ 20,00 and not R$ 25,00, and has a free option called `mín. 2 itens`.

2. **An offer of one thing makes another thing free.**
   - Input: `Combo 10,00 | escolha 1 pizza grande | - Mussarela 40,00 | - Calabresa 45,00 | 1 pizza broto grátis`
   - Right: R$ 50,00 to R$ 55,00, or a refusal, as with `1 broto grátis`. Only the small pizza is given away (NOTES.md, rule 1).
   - Got: R$ 10,00, with the large pizza free. It's the same with the offer above the rule, or on its line.
   - Likewise, `Prato 20,00 | escolha 1 salada | primeiro salame grátis | - Verde 4,00 | - Caesar 6,00` gives the salad away, though NOTES.md joins an offer only to a group with the same noun.

3. **A required group with no options doesn't always block the export.**
   - Input: `Combo 10,00 | escolha 2 pizzas salgadas | pizza doce (opcional): chocolate 15,00`
   - Right: "Demands 2 but offers 0", as with `sobremesa` for `pizza doce` (SPEC.md, and NOTES.md, rule 3).
   - Got: R$ 10,00 to R$ 25,00, with one optional group, `Pizzas salgadas`, that holds the chocolate.
   - Likewise `Prato 20,00 | escolha 2 saladas | salame (opcional): italiano 5,00`.

4. **Some fractions still pass in a count's place.** Each input follows `tamanhos: P, G | Marmita 18,00 / 22,00`.
   - Right: each is refused (TICKET.md, and README.md, "Prices by size"). The first two are refused with `2` for the fraction.
   - `escolha 1 carne | Frango 2,00 | Bife 3,00 | até 1/2 molhos grátis | Alho | Pimenta` makes the last three lines free meats, so `Marmita (P)` starts at R$ 18,00 and not R$ 20,00.
   - `Acompanhamentos (até 1/2 porções): farofa, fritas 4,00` is exported as a dish at R$ 4,00.
   - `escolha ½ carne: frango, bife 3,00, peixe 5,00`, as a word processor rewrites the ticket's case 7, gives the large marmita one meat.

5. **A discount is charged as a surcharge.**
   - Input: `Prato 20,00 | adicionais | - Sem carne (desconto R$ 3,00)`, or `- Sem carne, desconto: 3,00`
   - Right: a refusal, as with `desconto de R$ 3,00`. NOTES.md says that discounts are refused.
   - Got: leaving out the meat adds R$ 3,00, so that order costs R$ 23,00 where the menu says R$ 17,00.

6. **A list that goes on to a second line loses an option, which is sold as a dish.**
   - Input: `Prato 20,00 | escolha 1 carne: bife 3,00, peixe 5,00, | frango 1,00`, with the last line indented
   - Right: a start of R$ 21,00, or a refusal of the unfinished list (NOTES.md, rule 2).
   - Got: Prato from R$ 23,00 with two meats, and a dish called `frango` at R$ 1,00. It's the same if the list ends in `ou`.

7. **A singular group allows any number if a word in its name ends in s.**
   - Input: `Pizza 40,00 | Borda simples (opcional) | - Catupiry 8,00 | - Cheddar 7,00`
   - Right: `max` 1 and a highest price of R$ 48,00, as with `Borda recheada`. NOTES.md says that "simples" isn't a plural, and nor is a word of three letters.
   - Got: `max` 2, and R$ 55,00. `Bebida com gás (opcional)` allows any number too.

8. **A price in brackets can leave a broken name.**
   - Input: `X-Burger [R$ 25,00]`, the option `- Bacon [+3,00]`, or `Suco (300 ml - R$ 6,00)`
   - Right: `X-Burger`, `Bacon` and `Suco (300 ml)`, or a refusal. Customers see these names.
   - Got: `X-Burger [`, `Bacon [` and `Suco (300 ml`. The prices are right.

### For the owner to decide

README.md or NOTES.md allows most of these, but each could hurt. I saw each one.

A wrong price, with no warning:

- **An offer joins a group that has no noun.** `Combo 10,00 | escolha 1 opção | - Mussarela 40,00 | - Calabresa 45,00 | 1 refrigerante grátis` costs R$ 10,00. A bare `primeiro grátis` at the foot of a dish frees the last group, even if it was meant for the extras above.
- **Some prices are read as names, so the option is free.** Below `tamanhos: P, G`, that's so of `- Ovo +1/2` and `- Ovo 1/2 reais`. Anywhere, it's so of `- Bacon RS3`, `- Ovo dois reais`, `- 5 - Bacon`, `- Água 5 un` and the slip `- Suco 8 reias`.
- **A heading or a note among options is a free option,** and lowers a required group's starting price. Examples are `Bebidas`, `* primeira sem custo` and `- meio a meio`.
- **A list is split at every "ou" and most slashes.** In `escolha 1 bebida: Coca 5,00, suco de laranja ou limão 7,00` the orange juice is free. So is the Coca in `Coca/Guaraná 5,00`, and the egg in `ovo, bacon cada 3,00`.
- **A dish can join the one above it if no blank line comes between.** `Feijoada 30,00` below options with no dashes is another option, and `Marmita:` or `Marmita (escolha 1)` is a required group.
- **Options can be sold as dishes.** `Bebida: coca, suco 3,00` is one. So are priced lines with no dash below `escolha 1 carne: (todas grelhadas)`, or below a `primeira cobertura extra grátis` that follows the options of `escolha 1 cobertura`.
- **An option with no dash can be read as a rule.** `Pepsi Max 600` isn't queried, and starts a group that takes the options below it. So does `Cebola (opcional)`.
- **A charge above its rule goes to the first group.** Between `escolha 1 borda: …` and `escolha 2 sabores: …`, `cobra-se o mais caro` leaves both flavours paid for.
- **A plain `até 2 sabores` allows none.** Under `Pizza 10,00`, the starting price is that of a pizza with no flavour.
- **Full prices on options are added to the dish's.** `Pizza 40,00 | escolha 1 tamanho | - Média 40,00 | - Grande 50,00` starts at R$ 80,00.

Others:

- **One sold-out option can block the whole export,** if it leaves a group short in any size. The earlier export stays, and still offers it. This is the first open question in NOTES.md.
- **`(acabou)`, `(sold_out)` and the description `> (esgotado)` leave an option on sale.**
- **A dish that's typed twice is exported twice,** even in one section at two prices.
- **Ctrl-E replaces any file but the open menu.** If the two arguments are swapped before the first export, the editor opens empty, and exporting a dish replaces the real typed menu.
- **A paste is slow if it arrives as single keys,** as on a terminal with no bracketed paste. 500 dishes took 88 s that way, against 0.02 s.

## 2027-01-07, second review, of 47e32e6

The code hasn't changed since the review above, so its findings stand and aren't repeated. I looked where it didn't:

- About 300 more menus in the built program: nested lists, notes about servings and times, other wordings of counts and charges, words and dashes in rows, and characters that come with pasted text.
- The editing keys, undo and redo, Ctrl-R and Ctrl-T on 25 odd lines, tabs, wide characters on an 80 by 24 screen, and short screens.
- Saving on signals, during steady typing and with the help open, and a pipe or a folder in a file's place.
- NOTES.md's rules 9 and 11, by exporting 3,000 random menus with this build and with those from before sizes or before the mark. Only rows with no sizes line and fractions for counts differed, and they're refused as they should be.
- One dish with 5,000 options, groups or lines of description, and 5,000 dishes with sizes. Each opened and exported in under half a second.

I found no bug in the pricing or in saving. One bug is a panic on a short screen, and the others are again in how lines are read.

### Bugs, worst first

Bugs 1, 2, 3 and 5 have since been fixed.

Here " | " is a new line, and "→" is four spaces. Each misread menu exports with no problem or query.

1. **A note on how many a dish serves makes the next dishes its required options.**
   - Input: `Moqueca 90,00 | 2 a 3 pessoas | Bobó 80,00 | Vatapá 70,00`
   - Right: three dishes, with Moqueca at R$ 90,00, or a refusal, as with `até 3 pessoas`. Nobody chooses people.
   - Got: one dish, Moqueca, from R$ 240,00. It demands both Bobó and Vatapá, in a group called `Pessoas`.
   - It's the same with `(2 a 3 pessoas)`, `2 ou mais pessoas` or `mínimo 2 pessoas`.

2. **A list inside a list is flattened, and options change groups.**
   - Input: `Prato 20,00 | escolha 1 carne | - Bife 8,00 | →escolha 1 ponto | →- Mal passado | →- Bem passado | - Frango 2,00`
   - Right: a start of R$ 22,00, with Frango as a meat, or a refusal. Frango is set out just as Bife is, and the starting order has to be a real one (SPEC.md).
   - Got: R$ 28,00 to R$ 30,00. Bife is the only meat, and Frango is a way to cook it. With indents for the dashes, Frango is sold as a dish at R$ 2,00.
   - Without the inner rule, `Mal passado` is a free meat, and the dish starts at R$ 20,00.

3. **A count after `mínimo de`, `máximo de` or `mínimo:` is ignored.** This is like the first bug of the review above, but has no abbreviation.
   - Input: `Prato 20,00 | Acompanhamentos (mínimo de 2 opções): farofa, salada, fritas 4,00 cada`
   - Right: R$ 28,00 to R$ 32,00, as it is without `de`, or a refusal. The starting price includes required extras (SPEC.md).
   - Got: Prato at R$ 20,00 with no group, and the whole second line as a dish at R$ 4,00. It's the same with `(mínimo: 2 itens)`.
   - Likewise, `Prato 20,00 | Complementos | máximo de 1 item | Granola 2,00 | Paçoca 3,00` goes up to R$ 25,00 and not R$ 23,00, and has a free option called `máximo de 1 item`. `a minimum of 2 items` is a free option too.

4. **A row of dashes that ends in "grátis" is free in every size.**
   - Input: `tamanhos: P, G | Pizza 30,00 / 40,00 | escolha 1 borda | - Catupiry 5,00 / 7,00 | - Cheddar - / grátis`
   - Right: `Pizza (P)` at R$ 35,00 with no Cheddar, as with `- / 0,00`, or a refusal, as with `grátis / -`. A dash means not sold (README.md).
   - Got: `Pizza (P)` from R$ 30,00. Both sizes have a free option called `Cheddar - / grátis`. It's the same with `- / - / incluso` for three sizes.

5. **An option that's typed as free is charged by a later `cada`.**
   - Input: `Pizza 40,00 | escolha 1 borda: sem borda (grátis), catupiry, cheddar 8,00 cada`
   - Right: R$ 40,00 to R$ 48,00, as with `sem borda 0,00`, or a refusal. README.md gives that price to unpriced options, but this one says what it costs.
   - Got: every pizza costs R$ 48,00, and customers see `sem borda (grátis)` at R$ 8,00. It's the same with `água (inclusa)` or `plain (free)`.

6. **A dash in a row of counts isn't always refused.**
   - Input: `tamanhos: P, G | Marmita 18,00 / 22,00 | até - / 2 molhos: alho, barbecue 3,00`
   - Right: a refusal, as with `escolha - / 2 molhos`. NOTES.md says that a count can't be a dash.
   - Got: neither size has sauces, and `até - / 2 molhos: alho, barbecue` is a dish at R$ 3,00.
   - Below `escolha 1 carne | Frango 2,00 | Bife 3,00`, the line `até - / 2 molhos` is a free meat, so `Marmita (P)` starts at R$ 18,00 and not R$ 20,00.

7. **"Two" and "half" in a charge are passed over.**
   - Input: `Combo | choose 3 pizzas, pay the two dearest | - Cheese 40,00 | - Ham 50,00 | - Prawn 60,00`
   - Right: R$ 110,00, or a refusal, as with `pay the 2 dearest`. NOTES.md refuses a rule that isn't understood.
   - Got: R$ 60,00.
   - Likewise, `Pizza 40,00 | escolha 2 adicionais, cobra-se metade do valor do mais caro | - Bacon 4,00 | - Camarão 10,00` costs R$ 50,00 and not R$ 45,00.

8. **The editor panics on a screen of seven rows or fewer.** The review above found no panic on small screens.
   - Input: open the menu `Aa 1,00` in a terminal of 80 columns and 7 rows, such as a split pane, or shrink the window to 6 rows while editing.
   - Right: it shows what fits, as with 8 rows, and Ctrl-Q saves and quits.
   - Got: a blank screen with "A bug stopped the last change". Typing and Ctrl-Q do nothing until the window is taller. Ctrl-C quits, and prints `task stopped: Range at src/trial_pane.stet:124`. What was typed earlier is saved.

9. **An invisible character in a name becomes a space.**
   - Input: `Feijoada 30,00` with a soft hyphen (U+00AD) after `Fei`, as in text copied from a web page, or `Chef 👨‍🍳 20,00`
   - Right: the name as it looks. Customers see it.
   - Got: `Fei joada`, and `Chef 👨 🍳`, with a man and a frying pan for the cook. The prices are right.

### For the owner to decide

I saw each of these. None gives a warning, apart from the second.

- **A tab in a paste that arrives as single keys loses text.** Tab goes to the trial order, which swallows what follows until the next tab. `Prato 20,00 | escolha 1 carne | - Frango 2,00 | - Bife 3,00 | - Peixe 5,00`, with a space and a tab before each option's price, is saved and exported with Frango at R$ 3,00, no Bife, and Peixe free. A bracketed paste is read rightly.
- **An editor that's been left open exports its old text over a newer export.** I raised a price in a second editor and exported. Ctrl-E in the first put the old price back, and showed "Exported" along with "Not saved: something else has changed the file".
- **Other notes below a dish take the next dishes as options.** With `1 suco incluso` between `Prato 20,00` and `Feijoada 30,00`, the feijoada is a free juice. `Até 15h` starts a group called `H`.
- **More rules with a list are sold as dishes.** `Molho à escolha: alho, barbecue 4,00` is one. So is that list after `Escolhe 1 molho:` or `Adicionais do lanche:`, and its English after `Please choose a sauce:`. A required choice is then missing from the dish above.
- **`cada` shares a price only in a list.** In `adicionais | - ovo | - bacon | - queijo 2,00 cada`, the egg and the bacon are free. `Cada R$ 2,00` below such options is a dish called `Cada`.
- **A flavour whose price was forgotten is free, if any other choice has a price.** `Pizza | escolha 1 sabor | - A 40,00 | - B 50,00 | - C | escolha 1 borda: x 2,00` starts at R$ 2,00.
- **A price in a heading or a description is only text.** `# 1 X-Burger 25,00` is a section, so that dish isn't on sale. `- Peixe | > grelhado, R$ 12,00` is a free option.
- **A group has no description.** `> Contém nozes` just below `escolha 1 salada` describes the whole dish, and `> Serve 2 pessoas` below a list describes its last option.
- **A word processor's marks aren't all known.** The bullets `◦` and `▪` stay in options' names, and the next dish joins their group. A soft line break (U+000B or U+2028) doesn't end a line, so `- Frango` and `- Bife 3,00` become one option.
