# Menus with workable substitutions

This TCP server holds the menus of several restaurants, so that their websites can show each diner
what they can safely order. A diner gives the ingredients to exclude, a budget and a mealtime. The
server traces the ingredients through every recipe, and returns the dishes that can be made to fit,
each with the best options that work.

An owner edits ingredients, option groups and dishes in a private draft, and publishes it as a
whole. They can also correct one ingredient at once, and the searches that this affects are told to
start again.

## Try it

Build the server, and start it with a token for one restaurant and a new folder for its data:

    stet build
    OWNER_TOKENS=luigi:change-me-0123456789 tmp/main --listen 127.0.0.1:7000 --data data

Connect with any line client, such as `nc 127.0.0.1 7000`, and type what follows each `>`. First,
the owner publishes a pasta dish with a choice of two sauces:

    > LOGIN change-me-0123456789
    OK luigi
    > PUT ingredient wheat "basic"
    OK 1
    > PUT ingredient pine-nut "basic"
    OK 2
    > PUT ingredient passata "basic"
    OK 3
    > PUT ingredient pesto {"recipe":["pine-nut"]}
    OK 4
    > PUT group sauce {"min":1,"max":1,"options":[{"name":"green","contains":["pesto"]},{"name":"red","contains":["passata"],"price":50,"swap":true}]}
    OK 5
    > PUT dish pasta {"price":900,"mealtimes":["dinner"],"contains":["wheat"],"groups":["sauce"]}
    OK 6
    > PUBLISH 6
    OK {"revision":6,"unknown":[]}

A website needs no login, so you can go on in the same connection. A diner who excludes pine nuts is
offered the pasta with the red sauce, and can't choose the green one:

    > SEARCH luigi {"exclude":["pine-nut"],"budget":1000,"mealtime":"dinner"}
    OK 6
    > NEXT
    OK {"revision":6,"orders":[{"dish":"pasta","price":950,"base_price":900,"choices":[{"group":"sauce","picks":[{"option":"red","price":50,"swap":true}]}]}],"more":false}
    > CHOOSE pasta {"sauce":["green"]}
    ERR unsuitable "the order would have something that's excluded or unknown"

Then the owner finds that nobody knows what's in the new passata. The diner has to search again, and
is no longer offered the pasta:

    > CORRECT passata "unknown"
    OK {"revision":7,"unknown":["passata"]}
    > NEXT
    ERR restart "the menu has changed, so drop these results and search again"
    > SEARCH luigi {"exclude":["pine-nut"],"budget":1000,"mealtime":"dinner"}
    OK 7
    > NEXT
    OK {"revision":7,"orders":[],"more":false}

Each request is one line, and so is its reply, which is `OK value` or
[`ERR reason "message"`](#why-a-request-is-refused). A name has 1 to 64 of the characters `a-z`,
`0-9` and `-`. A price is in whole cents, or whatever the currency's smallest unit is.

## For an owner

| Request | What it does |
|-|-|
| `LOGIN token` | Lets the connection edit that token's restaurant. |
| `PUT kind name json`, `DELETE kind name` | Edits the draft, and returns its new revision. The `kind` is `ingredient`, `group` or `dish`. |
| `PUT revision kind name json`, `DELETE revision kind name` | Does the same, if the draft is still at that revision. |
| `GET kind name`, `DRAFT` | Reads one entry, or the draft's revision and all its names. |
| `PUBLISH revision` | Makes the draft the menu, if it's still at that revision. The reply lists up to 10,000 `unknown` ingredients, and the `blank` dishes if there are any. |
| `DISCARD revision` | Puts the draft back to the published menu, if it's still at that revision. |
| `CORRECT name json` | Sets one ingredient in both the menu and the draft, and leaves their other entries alone. |

### Writing a menu

- An **ingredient** is `"basic"`, `"unknown"` or `{"recipe":[names]}`. A sauce is a recipe. A name
  that's used but not listed is unknown. List every common allergen, even if nothing uses it, so
  that diners can see how it's spelled.
- A **group** has `options`, of which an order takes from `min` to `max`. An option has a `name` and
  what it `contains`. It may have a `price`, which is negative for a discount, and may be a `swap`.
- A **dish** has a `price`, its `mealtimes` (breakfast, lunch or dinner) and what it always
  `contains`. It may have a `title`, `groups`, and `max_swaps` for all its groups together, which is
  0 to 16, and 16 by default.
- A dish with an empty `contains` is **blank**, unless one of its groups has a `min` of 1 or more and
  no option with an empty `contains`. A blank dish can be published, but is never offered.

The server only knows what you list, and can't notice these mistakes:

- **A list may be incomplete.** An almond tart that lists only flour is offered to a diner who
  excludes tree-nut.
- **A required side, or an option with an empty list, can hide a forgotten list.** A satay that
  lists nothing isn't blank if it has to come with rice. An option that lists nothing suits
  everyone, whether it's "no sauce" or "sesame seeds".
- **A family that's entered as a recipe of its members doesn't exclude them.** Enter almond as
  `{"recipe":["tree-nut"]}`, so that excluding tree-nut rules it out. If you enter tree-nut as
  `{"recipe":["almond"]}`, a diner who excludes tree-nut is still offered almonds.

### Editing and correcting

**To edit an entry, ask DRAFT, then GET, and then PUT with the revision that DRAFT gave.** On
`conflict`, begin again from DRAFT. A PUT without a revision replaces whatever is there, even a
colleague's correction. GET adds the defaults, so the largest entries are too long to put back as it
gives them.

CORRECT works even if the draft couldn't be published. Its reply is like PUBLISH's, and describes
the corrected menu. Its `revision` is the menu's, which SEARCH reports, so ask DRAFT for the one to
publish or discard. After `revision`, `unknown` and `blank`, the reply may have two warnings:

- It has `"unused":true` if no recipe, option or dish of the corrected menu names that ingredient,
  whatever the draft has. The correction was accepted, but check the spelling. **A slip onto another
  name that's in use can't be noticed.**
- It has `replaced` if the draft had an entry of that name that differed both from the menu's and
  from the one sent. That's the entry as GET would have given it. The draft no longer has it, so put
  back what's still true before the next PUBLISH.

## For a website

| Request | What it does |
|-|-|
| `INGREDIENTS restaurant` | Returns the names that the menu lists, for a diner to exclude. |
| `SEARCH restaurant wishes` | Starts the connection's search, in place of any other. `wishes` has `exclude`, `budget` and `mealtime`, and may have `allow_unlisted` and `prefer`. |
| `NEXT [count]` | Returns the next 1 to 100 orders (20 by default), by dish name. A page ends early once its orders have 2,000 picks, so go by `more`. |
| `CHOOSE dish choices` | Returns the dish's best order that has these choices, and what each option would come to. |

With `"prefer":"cheapest"`, the default, the **best** order that works has the lowest price, and
then the fewest swaps. With `"usual"` it has the fewest swaps, and then the lowest price.

Excluding almond doesn't rule out plain tree-nut, so **send the family's name too**, as in
`"exclude":["almond","tree-nut"]`.

SEARCH refuses an exclusion that the menu doesn't list, since it may be misspelled. With
`"allow_unlisted":true` it's accepted, and still applies if a correction adds that ingredient. Each
page then ends with `"unlisted":[names]`, the exclusions that its menu doesn't list, even if there
are none. **Show those to the diner,** because a misspelled one excludes nothing.

### Choosing options

CHOOSE's `choices` maps some of the dish's groups to the options wanted, as in
`{"extras":["bacon"]}`. A named group gets exactly those, so `[]` means none, and the others are
filled in. The pages are the same whatever is chosen.

The reply has `revision`, `order`, the dish's `max_swaps`, `groups`, and `unlisted` as on a page.
`groups` gives each `group` with its `min`, `max` and `options`. An option has the `total` of the
best order that takes it and keeps the choices in the *other* groups. If none works, it has `why`,
which is `limits`, `unsuitable` or `budget`:

    {"option":"wrap","price":-50,"swap":true,"total":1600}
    {"option":"egg","price":100,"swap":false,"why":"unsuitable"}

**An option's total is in place of the choices in its own group.** With bacon chosen, the total for
egg is the price with egg instead of bacon, and the two together may be over the budget.

### When the menu changes

On `ERR restart` from NEXT or CHOOSE, drop the earlier results and send SEARCH again. NEXT works
after the last page too, so you can ask whether the results still hold. After a PUBLISH or a
CORRECT, a search restarts if any of these has happened:

- A dish has become available to it, is no longer available, or has a different best order, on any
  page, whether or not that was sent yet.
- A CHOOSE that it remembers would get a different order, or be refused.
- One of its exclusions was listed, and no longer is.
- The server has dropped the menu that it last saw, even if its answer is the same. That happens
  once searches have been open on four later menus of that restaurant at once, or for want of
  [memory](#memory).

A search remembers the last accepted CHOOSE of up to ten dishes, and an accepted `{}` forgets that
dish. **Only a dish's last CHOOSE is watched, so repeat each CHOOSE before ordering.**

## Why a request is refused

| Reason | What it means |
|-|-|
| `command` | There's no such command, or the line isn't UTF-8. The connection is closed. |
| `token` | The token is wrong. The connection is closed. |
| `bad` | An argument is missing, malformed or out of range, or JSON has a field that's unknown or repeated. A line over 64 KiB gets this too, and the connection is closed. |
| `login` | The request is for an owner, and the connection hasn't logged in. |
| `conflict` | The draft isn't at the revision that was named. |
| `missing` | There's no such entry, dish, group or option, or the restaurant has no published menu. |
| `quota` | The draft or the menu would have over 10,000 ingredients, 1,000 groups, 1,000 dishes or 4 MiB of JSON, or the search would remember an eleventh dish. |
| `invalid` | A recipe in the menu would contain itself. PUBLISH also gets this if a dish names a missing group, needs more swaps than it allows, or has discounts that could take its price below zero. |
| `unlisted` | The menu doesn't list an exclusion, and the search doesn't allow that. |
| `no_search` | The connection has no search. One ends at a `restart`, at a refused SEARCH, or after ten minutes without a page or an accepted CHOOSE. |
| `restart` | The search has ended, because [the menu has changed](#when-the-menu-changes). |
| `unavailable` | The dish is blank, or isn't served at the search's mealtime. |
| `limits` | No order with these choices obeys the limits on options and swaps. |
| `unsuitable` | Every order that obeys them has something that's excluded or unknown. |
| `budget` | Every order that's left costs too much. |
| `try_later` | The server is busy or full, couldn't save the change, or has had too many wrong tokens from this address. Nothing was changed. |
| `unsure` | The change may or may not have been saved, so check, or send it again. |

If several apply, the first in these lists is given:

- PUT and DELETE get `bad`, `login`, `conflict`, and then `missing` or `quota`.
- CORRECT gets `bad`, `login`, `missing`, `quota` or `invalid`.
- CHOOSE gets `bad`, `no_search`, `restart`, `missing`, `unavailable`, `limits`, `unsuitable`,
  `budget` or `quota`. Only `restart` ends the search.

## Running it for real

- OWNER_TOKENS is a comma-separated list of `restaurant:token`. **A short token can be guessed,** so
  make each one with `openssl rand -hex 16`.
- **There's no TLS,** so listen where only the websites can reach, or use a tunnel. Anyone who can
  reach the port can also take every connection, by keeping them all busy.
- Nobody could correct the menu of a restaurant that has no token, so diners are told that it has
  none. Its menu and draft are kept, and return once it has a token.
- **Swapping or cutting the data folder's files by hand can lose a correction.**

### Memory

The memory limit is `STET_MEMORY`, or else the container's or the machine's memory. A restaurant
whose 4 MiB are all one-letter names takes about 130 MB at rest, and 500 MB while it publishes or
corrects with searches open on old menus. **With little memory, a menu can be published and then be
too large to correct.** Ten of the largest CHOOSEs add about 0.5 MB to a search.

A search keeps the menu that it last saw, to tell whether a later one changes its answer. The old
menus of all restaurants together may take an eighth of the limit. Past that, the restaurant whose
old menus take the most loses its oldest. They're all dropped if an owner's change might take the
server past 70% of the limit. Searches on a current menu carry on.

## What's proved

`stet prove` shows that these hold for any drafts, menus and diners. They go by the ingredients that
the owner listed, and can't tell whether a list is true.

- **Orders are right.** Nothing in one is excluded or unknown, at any depth of recipes. Its dish
  isn't blank, and is served at that mealtime. It obeys the limits on options and swaps, and its
  price is the sum of its parts, which is within the budget and never negative.
- **Nothing is missed.** A dish is offered if any order of it works, and none is better than the one
  shown. A page is made from the latest menu, skips and repeats no dish, and has the right `more`
  and `unlisted`.
- **CHOOSE gives the best order with exactly those options,** or the first true reason of `missing`,
  `unavailable`, `limits`, `unsuitable` and `budget`. Each option's `total` or `why` is right.
- **A search restarts exactly when its pages or remembered orders have changed,** or an exclusion is
  no longer listed, so long as the menu that it last saw has been kept.
- **An owner's request makes only the change that was sent,** and none if the rules refuse it. An
  edit gets `conflict` exactly when it names a revision that the draft isn't at. PUBLISH makes the
  menu exactly the draft, and DISCARD does the reverse. CORRECT sets one ingredient in both, and has
  `unused` and `replaced` exactly as described above.
- **Drafts are private.** No reply to a diner depends on a draft, and no reply to an owner depends
  on another restaurant's draft or menu. An owner can change only their own.
- **Sharing has limits.** A request waits for a turn before it reads, searches or saves. At most
  four of a restaurant's menus are kept for searches, and those known to be old fit in their limit.

The proofs begin at a parsed request, and end before the JSON is written. They cover one request at
a time, and suppose that it returns, without a panic or a lack of memory. They trust the store's
tables and transactions, and don't check a data folder that something else wrote. Those about
privacy trust the connection to remember who logged in and to send the right reply. They say nothing
of timing, or of `try_later`, `unsure` and restarts for want of memory, which depend on the machine
that all restaurants share.

The server also checks as it runs that each save gives a changed menu a later revision, and that a
search is compared with a menu of the revision that it last saw. It checks that every menu that's
made or loaded has each recipe after its parts, and every group that a dish names.

## What's only tested

`stet test --scripts` tests the rest. It compares the search with models on thousands of random
menus, and the whole server with a model on random runs of requests and power failures.

- **Saving is only tested.** The tests check that a change is on disk before it gets OK, and that a
  PUBLISH or a CORRECT is whole and stays saved through crashes, power failures and bad disks.
- **Connections are only tested.** That covers reading requests, writing replies, logging in and the
  time limits. It also covers carrying a search's place and choices from one request to the next,
  and ending the search at a restart or another SEARCH.
- **Accepting a valid change is only tested,** as is when one gets `bad`, `login`, `quota` or
  `invalid`, and what the `unknown` and `blank` lists have.
- **Dropping old menus is only tested.** That covers noticing and measuring them, which go first,
  and that their searches then restart. The memory that they leave for a change is an estimate.
- **Fairness under load is only tested.** One restaurant's crowd doesn't hold up another's, large
  replies don't fill the memory, and idle clients make way for others.
- The choice between two equally good orders, the order of their picks, and that a restaurant with
  no token loses nothing are only tested too.

On a menu with the most ingredients, groups and dishes that are allowed, PUBLISH takes about 0.2 s,
CORRECT 0.1 s, a page 0.01 s, and a CHOOSE that prices 512 options 0.08 s.

To change the program, begin with AGENTS.md and NOTES.md.
