# Notes

## Open questions
The spec is silent on these. Each has been decided as below, and each changes a price.

- **Which topping is "the first"?** The cheapest one chosen is the free one, so a price never depends on the order of picking.
- **May both halves be the same flavour?** No. "Half and half" takes two different flavours, so charged at the dearer half it starts at the second cheapest. A restaurant that also sells them whole writes "choose 1 or 2 flavours".
- **May an option be chosen twice?** No, so "choose two sides" has to offer two different ones.
- **Is an option's price added to the dish's, or does it replace it?** It's always added. A dish that's priced by size or flavour is typed with no price of its own.
- **Does an unanswered query block the export?** Yes, since either guess could be a wrong price.

## Rules that must always hold
1. The starting price is what I'd pay, in whole cents, for an order that I can really place, required extras included.
2. No order that I can place costs less than the lowest price shown, or more than the highest, and some order costs the highest.
3. A menu with a group that demands more choices than it offers is never exported.
4. A number that could be a size or a price is never guessed at. I'm asked.
5. No line that I typed is silently left out of the export. If it can't be read, I'm told, and nothing is exported.
6. My trial order is priced by the same rules as the export, and has no total unless it can be placed.
7. What I typed isn't lost when I leave.
