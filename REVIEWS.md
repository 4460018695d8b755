# Reviews

## 2027-01-07, of 485040a

I ran about 130 hand-written menus through the built program and read their exports: sold-out marks in lines, lists and rows, fractions, offers, ordinary text that looks like a rule, and the gaps that README.md and NOTES.md name. I tried the trial order across sizes, links between the two files, a file cut short, two editors on one file, a missing folder and undo after a save. Sixty random menus with random keys, on screens down to one cell, caused no panic. A menu of 20,000 dishes opens and exports in half a second.

I found no bug in the sold-out mark, the pricing, the trial order or saving. The bugs are all in how a line is read.

### Bugs, worst first

Here " | " is a new line. Each of these menus exports with no problem or query.

1. **A count after `mín.` or `máx.` is ignored.**
   - Input: `Prato 20,00 | Acompanhamentos (mín. 2 opções): farofa, salada, fritas 4,00 cada`
   - Right: R$ 28,00 to R$ 32,00, as it is without the point, or a refusal. The starting price includes required extras (SPEC.md).
   - Got: Prato at R$ 20,00 with no group, and a dish called `Acompanhamentos (mín. 2 opções): farofa, salada, fritas` at R$ 4,00.
   - Likewise, `Prato 20,00 | Complementos | mín. 2 itens | Granola 2,00 | Paçoca 3,00 | Morango 4,00` starts at R$ 20,00 and not R$ 25,00, and has a free option called `mín. 2 itens`.

2. **An offer of one thing makes another thing free.**
   - Input: `Combo 10,00 | escolha 1 pizza grande | - Mussarela 40,00 | - Calabresa 45,00 | 1 pizza broto grátis`
   - Right: R$ 50,00 to R$ 55,00, or a refusal, as with `1 broto grátis`. Only the small pizza is given away (NOTES.md, rule 1).
   - Got: R$ 10,00, with the large pizza free. It's the same with the offer above the rule, or on its line.
   - Likewise, `Prato 20,00 | escolha 1 salada | primeiro salame grátis | - Verde 4,00 | - Caesar 6,00` gives the salad away, though NOTES.md joins an offer only to a group with the same noun.

3. **A required group with no options doesn't always block the export.**
   - Input: `Combo 10,00 | escolha 2 pizzas salgadas | pizza doce (opcional): chocolate 15,00`
   - Right: "Demands 2 but offers 0", as with `sobremesa` for `pizza doce` (SPEC.md, and NOTES.md, rule 3).
   - Got: R$ 10,00 to R$ 25,00, with one optional group, `Pizzas salgadas`, that holds the chocolate.
   - Likewise `Prato 20,00 | escolha 2 saladas | salame (opcional): italiano 5,00`.

4. **Some fractions still pass in a count's place.** Each input follows `tamanhos: P, G | Marmita 18,00 / 22,00`.
   - Right: each is refused (TICKET.md, and README.md, "Prices by size"). The first two are refused with `2` for the fraction.
   - `escolha 1 carne | Frango 2,00 | Bife 3,00 | até 1/2 molhos grátis | Alho | Pimenta` makes the last three lines free meats, so `Marmita (P)` starts at R$ 18,00 and not R$ 20,00.
   - `Acompanhamentos (até 1/2 porções): farofa, fritas 4,00` is exported as a dish at R$ 4,00.
   - `escolha ½ carne: frango, bife 3,00, peixe 5,00`, as a word processor rewrites the ticket's case 7, gives the large marmita one meat.

5. **A discount is charged as a surcharge.**
   - Input: `Prato 20,00 | adicionais | - Sem carne (desconto R$ 3,00)`, or `- Sem carne, desconto: 3,00`
   - Right: a refusal, as with `desconto de R$ 3,00`. NOTES.md says that discounts are refused.
   - Got: leaving out the meat adds R$ 3,00, so that order costs R$ 23,00 where the menu says R$ 17,00.

6. **A list that goes on to a second line loses an option, which is sold as a dish.**
   - Input: `Prato 20,00 | escolha 1 carne: bife 3,00, peixe 5,00, | frango 1,00`, with the last line indented
   - Right: a start of R$ 21,00, or a refusal of the unfinished list (NOTES.md, rule 2).
   - Got: Prato from R$ 23,00 with two meats, and a dish called `frango` at R$ 1,00. It's the same if the list ends in `ou`.

7. **A singular group allows any number if a word in its name ends in s.**
   - Input: `Pizza 40,00 | Borda simples (opcional) | - Catupiry 8,00 | - Cheddar 7,00`
   - Right: `max` 1 and a highest price of R$ 48,00, as with `Borda recheada`. NOTES.md says that "simples" isn't a plural, and nor is a word of three letters.
   - Got: `max` 2, and R$ 55,00. `Bebida com gás (opcional)` allows any number too.

8. **A price in brackets can leave a broken name.**
   - Input: `X-Burger [R$ 25,00]`, the option `- Bacon [+3,00]`, or `Suco (300 ml - R$ 6,00)`
   - Right: `X-Burger`, `Bacon` and `Suco (300 ml)`, or a refusal. Customers see these names.
   - Got: `X-Burger [`, `Bacon [` and `Suco (300 ml`. The prices are right.

### For the owner to decide

README.md or NOTES.md allows most of these, but each could hurt. I saw each one.

A wrong price, with no warning:

- **An offer joins a group that has no noun.** `Combo 10,00 | escolha 1 opção | - Mussarela 40,00 | - Calabresa 45,00 | 1 refrigerante grátis` costs R$ 10,00. A bare `primeiro grátis` at the foot of a dish frees the last group, even if it was meant for the extras above.
- **Some prices are read as names, so the option is free.** Below `tamanhos: P, G`, that's so of `- Ovo +1/2` and `- Ovo 1/2 reais`. Anywhere, it's so of `- Bacon RS3`, `- Ovo dois reais`, `- 5 - Bacon`, `- Água 5 un` and the slip `- Suco 8 reias`.
- **A heading or a note among options is a free option,** and lowers a required group's starting price. Examples are `Bebidas`, `* primeira sem custo` and `- meio a meio`.
- **A list is split at every "ou" and most slashes.** In `escolha 1 bebida: Coca 5,00, suco de laranja ou limão 7,00` the orange juice is free. So is the Coca in `Coca/Guaraná 5,00`, and the egg in `ovo, bacon cada 3,00`.
- **A dish can join the one above it if no blank line comes between.** `Feijoada 30,00` below options with no dashes is another option, and `Marmita:` or `Marmita (escolha 1)` is a required group.
- **Options can be sold as dishes.** `Bebida: coca, suco 3,00` is one. So are priced lines with no dash below `escolha 1 carne: (todas grelhadas)`, or below a `primeira cobertura extra grátis` that follows the options of `escolha 1 cobertura`.
- **An option with no dash can be read as a rule.** `Pepsi Max 600` isn't queried, and starts a group that takes the options below it. So does `Cebola (opcional)`.
- **A charge above its rule goes to the first group.** Between `escolha 1 borda: …` and `escolha 2 sabores: …`, `cobra-se o mais caro` leaves both flavours paid for.
- **A plain `até 2 sabores` allows none.** Under `Pizza 10,00`, the starting price is that of a pizza with no flavour.
- **Full prices on options are added to the dish's.** `Pizza 40,00 | escolha 1 tamanho | - Média 40,00 | - Grande 50,00` starts at R$ 80,00.

Others:

- **One sold-out option can block the whole export,** if it leaves a group short in any size. The earlier export stays, and still offers it. This is the first open question in NOTES.md.
- **`(acabou)`, `(sold_out)` and the description `> (esgotado)` leave an option on sale.**
- **A dish that's typed twice is exported twice,** even in one section at two prices.
- **Ctrl-E replaces any file but the open menu.** If the two arguments are swapped before the first export, the editor opens empty, and exporting a dish replaces the real typed menu.
- **A paste is slow if it arrives as single keys,** as on a terminal with no bracketed paste. 500 dishes took 88 s that way, against 0.02 s.
