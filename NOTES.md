# Notes

## Open questions
SPEC.md leaves these open. Each has the answer that the program gives today.

- **What if a diner excludes a name that the restaurant doesn't list?** The search is refused.
  Otherwise `peanuts`, typed for `peanut`, would exclude nothing. The cost is that a website has to
  offer diners the restaurant's own names. A diner who drops `peanut` because it isn't listed won't
  be restarted if a correction then adds it to a sauce. The alternative is to accept such a name,
  and report it in the reply.
- **Is a dish or an option with `"contains":[]` unknown?** No, it suits everyone, as "no sauce"
  should. But so does an almond tart whose owner left the list empty, and PUBLISH doesn't warn. The
  alternative is to refuse or withhold a dish that lists nothing and has no groups.
- **Does excluding almond rule out a dish that lists only `tree-nut`?** No, since a family is just a
  part of its members' recipes. The alternative is a separate kind of entry for families.
- **May a diner with no exclusions be offered an unknown ingredient?** No. SPEC.md says "never".
- **Which searches does a correction affect?** Those whose answer it changes, in any page, whether
  or not that was sent yet. A new price or dish that changes the answer restarts a search too, so
  that nobody is quoted an old price.
- **Is a draft private to a person or to a restaurant?** To a restaurant, which has one. So an
  urgent correction goes out with whatever else is in the draft, unless that's discarded first.
- **Should a diner be told of a correction without asking?** Today they learn at their next NEXT.
- **Should removing a restaurant's token take its menu down?** It stays published, though nobody can
  correct it. To retire a restaurant, delete its dishes and publish first.

## Rules that must always hold
1. I'm never offered an order with something that I excluded, however deep in a recipe it is.
2. I'm never offered an order with an ingredient whose contents nobody knows.
3. The kitchen can make what I'm offered: it obeys the dish's option limits.
4. The price is the sum of the order's parts, and is within my budget.
5. I'm offered every dish that can work for my mealtime, with the cheapest choices that do.
6. If I ask for a page after a correction is published, it's never from the old menu, and if the
   correction changes my answer I'm told to start again.
7. Nobody else sees or edits my draft. It's published whole or not at all, and what the server has
   confirmed is never lost.
8. I don't wait behind all of another restaurant's searches and publications.

## Other rules
- Among orders at the lowest price, the one with the fewest swaps is offered. Within a group, an
  option that's listed earlier beats a like one at the same price, and an optional extra is only
  added if it's a discount.
- PUBLISH refuses a recipe that contains itself, and a dish that names a missing group, needs more
  swaps than it allows, or has discounts that could take its price below zero. Repeating it is safe.
- A search also restarts if an ingredient that it excludes is no longer listed, or if since its last
  page searches have been open on four later menus of that restaurant at once.
- A rejected SEARCH ends the previous one. So do ten minutes without a page, and closing the
  connection.
- Each restaurant's pages, edits and publications wait in lines of their own. A request that has
  waited for 30 seconds gets `try_later`.
- JSON with a field that's unknown or repeated is rejected.
- The names of published ingredients are public. Their recipes aren't sent to diners.
- The server closes a connection after a wrong token, a line that isn't a command, a line over
  64 KiB, or ten idle minutes. When it's full, a newcomer may take the place of any connection that
  has been idle for five seconds.
- A draft may have 10,000 ingredients, 1,000 groups, 1,000 dishes and 4 MiB of JSON. A group may
  have 32 options, a dish 16 groups, a title 200 bytes, and a price 1,000,000,000 cents.
- A change of OWNER_TOKENS takes a restart.
