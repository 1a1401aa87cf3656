# Notes

## Open questions
None.

## Rules that must always hold
1. I'm never offered an order with something that I excluded, however deep in a recipe it is.
2. I'm never offered an order with an ingredient whose contents nobody knows.
3. The kitchen can make what I'm offered: it obeys the dish's option limits.
4. The price is the sum of the order's parts, and is within my budget.
5. I'm offered every dish that can work for my mealtime and isn't blank, with the best choices that
   do: the cheapest, or if I prefer the usual, those with the fewest swaps and then the cheapest.
6. If I ask for a page after a correction is published, it's never from the old menu, and if the
   correction changes my answer I'm told to start again.
7. Nobody else sees or edits my draft. It's published whole or not at all, and what the server has
   confirmed is never lost.
8. I don't wait behind all of another restaurant's crowd, even if we have all just connected.
9. Whatever I exclude stays excluded for my whole search, whether or not the restaurant listed it
   when I began.
10. I'm never offered an order in which no ingredient is named.
11. I get exactly the options that I chose, in the best order that works, or a true reason why not.
12. An option shows a total exactly when I could really have it, at that price, with my choices in
    the other groups.
13. If a correction changes or rules out an order that my search remembers, my next NEXT or CHOOSE
    tells me to start again.
14. Once my CORRECT gets OK, it's in both the menu and the draft, even after a crash. If it's
    refused, nothing has changed.
15. A CORRECT changes no entry but the one that I named.
16. Old menus that are kept for diners don't stop me from correcting or publishing.
17. An edit that names a revision is made only to the draft at that revision.
18. If my CORRECT sets a name that the menu doesn't use, or replaces unpublished work, its reply
    tells me.

## Other rules
- A search that excludes an unlisted name is refused, since `peanuts`, typed for `peanut`, would
  exclude nothing. With `allow_unlisted` it's accepted, and each page says which names are unlisted.
- A dish with an empty `contains` is blank, unless one of its groups has a `min` of 1 or more and no
  option with an empty `contains`. It can be put and published, but is never offered.
- A diner with no exclusions isn't offered an unknown ingredient either.
- Excluding almond doesn't rule out a dish that lists only `tree-nut`.
- A correction, by PUBLISH or by CORRECT, affects the searches whose answer it changes, in any page,
  whether or not that was sent yet. So does a new price or dish, so that nobody is quoted an old
  price.
- A diner learns of a correction at their next NEXT or CHOOSE, and isn't told without asking.
- A search remembers the last accepted CHOOSE of ten dishes at most, and an accepted `{}` forgets
  one. A correction that changes only the totals or reasons in `groups` restarts nothing.
- An accepted CHOOSE counts as a page in the rules below. A refused one changes nothing, unless it
  gets `restart`.
- A restaurant has one draft, which all who log in to it share. So an urgent change to a group or a
  dish goes out with whatever else is in the draft, unless that's discarded first.
- CORRECT adds one to the menu's revision and one to the draft's, even if it's a repeat. So diners
  learn nothing of the draft's edits, and a change that names an earlier revision gets `conflict`.
- CORRECT is only `invalid` for a recipe that would contain itself in the menu. If one would in the
  draft alone, it's accepted, and PUBLISH refuses that draft.
- A name isn't `unused` if any recipe or option of the menu has it, even one that no dish has.
- For `replaced`, two recipes differ even if only in the order of their parts. A CORRECT that brings
  back an ingredient that was deleted from the draft has nothing to hand back, and doesn't say so.
- To diners, a restaurant with no token has never published. Its menu and draft are kept.
- Among the cheapest orders, the one with the fewest swaps is best. With either preference, an
  option that's listed earlier in its group beats a like one at the same price, and an optional
  extra that wasn't chosen is only added if it's a discount.
- An order lists a group's regular options and then its swaps, each by price and then as the group
  lists them, however a CHOOSE ordered them.
- PUBLISH refuses a recipe that contains itself, and a dish that names a missing group, needs more
  swaps than it allows, or has discounts that could take its price below zero. Repeating it is safe.
- A search also restarts if an exclusion was listed in the menu that it last saw and no longer is, or
  if since its last page searches have been open on four later menus of that restaurant at once. A
  name's becoming listed restarts it only if the answer changes.
- A search on an old menu may also restart for want of memory, by the limits in README.md. One on
  the current menu never does.
- A rejected SEARCH ends the previous one. So do ten minutes without a page, and closing the
  connection.
- Each restaurant's lookups, pages, edits and publications wait in lines of their own. CHOOSE waits
  with the pages, and CORRECT with the publications. A request that has waited for 30 seconds gets
  `try_later`.
- JSON with a field that's unknown or repeated is rejected.
- The names of published ingredients are public. Their recipes aren't sent to diners.
- The server closes a connection after a wrong token, a line that isn't a command, a line over
  64 KiB, or ten idle minutes. When it's full, a newcomer may take the place of any connection that
  has been idle for five seconds.
- A draft or a menu may have 10,000 ingredients, 1,000 groups, 1,000 dishes and 4 MiB of JSON. A
  group may have 32 options, a dish 16 groups, a title 200 bytes, and a price 1,000,000,000 cents.
- A change of OWNER_TOKENS takes a restart.
