# Notes

## Open questions
SPEC.md leaves these open. Each has the answer that the program gives today.

- **What if a diner excludes a name that the restaurant doesn't list?** The search is refused.
  Otherwise `peanuts`, typed for `peanut`, would exclude nothing. The cost is that a website has to
  offer diners the restaurant's own names.
- **May a diner with no exclusions be offered an unknown ingredient?** No. SPEC.md says "never".
- **Which searches does a correction affect?** Those whose answer it changes, in any page, whether
  or not that was sent yet. A new price or dish that changes the answer restarts a search too, so
  that nobody is quoted an old price.
- **Is a draft private to a person or to a restaurant?** To a restaurant, which has one.

## Rules that must always hold
1. I'm never offered an order with something that I excluded, however deep in a recipe it is.
2. I'm never offered an order with an ingredient whose contents nobody knows.
3. The kitchen can make what I'm offered: it obeys the dish's option limits.
4. The price is the sum of the order's parts, and is within my budget.
5. I'm offered every dish that can work for my mealtime, with the cheapest choices that do.
6. If I ask for a page after a correction is published, it's never from the old menu, and if the
   correction changes my answer I'm told to start again.
7. Nobody else sees or edits my draft. It's published whole or not at all, and what the server has
   confirmed is never lost.
