# Notes

## Open questions
None.

## Rules that must always hold

For a diner:

1. I'm never offered an order with something that I excluded, however deep in a recipe it is. That
   lasts for my whole search, whether or not the restaurant listed it when I began.
2. Even if I exclude nothing, I'm never offered an order with an ingredient whose contents nobody
   knows, or one in which no ingredient is named.
3. The kitchen can make what I'm offered: it obeys the dish's option limits.
4. The price is the sum of the order's parts, and is within my budget.
5. I'm offered every dish that can work for my mealtime and isn't blank, with the best choices that
   do: the cheapest, or if I prefer the usual, those with the fewest swaps and then the cheapest.
6. I get exactly the options that I chose, in the best order that works, or a true reason why not.
7. An option shows a total exactly when I could really have it, at that price, with my choices in
   the other groups.
8. Once a correction is published, my next NEXT or CHOOSE is never answered from the old menu. It
   tells me to start again if the correction changes my answer, or changes or rules out an order
   that my search remembers.

For an owner:

9. Nobody else sees or edits my draft. It's published whole or not at all, and what the server has
   confirmed is never lost.
10. An edit that names a revision is made only to the draft at that revision.
11. A CORRECT changes no entry but the one that I named. Once it gets OK, it's in both the menu and
    the draft, even after a crash. If it's refused, nothing has changed.
12. If my CORRECT sets a name that the menu doesn't use, or replaces unpublished work, its reply
    tells me.
13. Old menus that are kept for diners don't stop me from correcting or publishing.

For both:

14. I don't wait behind all of another restaurant's crowd, even if we have all just connected.

## Other rules

Drafts and corrections:

- A restaurant has one draft, which all who log in to it share. So an urgent change to a group or a
  dish goes out with whatever else is in the draft, unless that's discarded first.
- Repeating a PUBLISH is safe.
- CORRECT adds one to the menu's revision and one to the draft's, even if it's a repeat. So diners
  learn nothing of the draft's edits, and a change that names an earlier revision gets `conflict`.
- If a CORRECT makes a recipe contain itself in the draft alone, it's accepted, and PUBLISH refuses
  that draft.
- A name isn't `unused` if any recipe or option of the menu has it, even one that no dish has.
- For `replaced`, two recipes differ even if only in the order of their parts.
- A CORRECT brings back an ingredient that was deleted from the draft, and doesn't say so.
- A group may have 32 options, a dish 16 groups, a title 200 bytes, and a price 1,000,000,000 cents.

Orders:

- With either preference, an option that's listed earlier in its group beats a like one at the same
  price, and an optional extra that wasn't chosen is only added if it's a discount.
- An order lists a group's regular options and then its swaps, each by price and then as the group
  lists them, however a CHOOSE ordered them.
- The names of published ingredients are public. Their recipes aren't sent to diners.

Searches:

- A diner learns of a change of menu at their next NEXT or CHOOSE, and isn't told without asking.
- Nothing is restarted just because the totals or reasons in a CHOOSE's `groups` have changed, or
  because an exclusion has become listed.
- The menu that a search last saw is that of its SEARCH, or of its latest page or accepted CHOOSE. A
  refused CHOOSE changes nothing, unless it gets `restart`.

Connections:

- Each restaurant's lookups, pages, edits and publications wait in lines of their own. CHOOSE waits
  with the pages, and CORRECT with the publications. A request that has waited for 30 seconds gets
  `try_later`.
- A connection is closed after ten idle minutes, and its search ends with it. When the server is
  full, a newcomer may take the place of any connection that has been idle for five seconds.
- A change of OWNER_TOKENS takes a restart.
