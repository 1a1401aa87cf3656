# Menus with workable substitutions

A TCP server that holds the menus of several restaurants. Owners edit ingredients, recipes, option
groups and dishes in a private draft, and publish it as a whole, or correct one ingredient at once. A
diner gives exclusions, a budget and a mealtime, and pages through the dishes that can be made to
fit, each with the best choices that work. They can then choose a dish's options themselves, and see
what each would come to.

## Running it

    stet build
    OWNER_TOKENS=luigi:change-me-0123456789 tmp/main --listen 127.0.0.1:7000 --data data

OWNER_TOKENS is a comma-separated list of `restaurant:token`. Make real tokens with
`openssl rand -hex 16`. There's no TLS, so listen where only the websites can reach, or use a tunnel.
Anyone who can reach the port can also take every connection, by keeping them all busy.

Nobody could correct the menu of a restaurant that has no token, so diners are told that it has none.
Its menu and draft are kept, and return once it has a token.

A search keeps the menu that it last saw, to tell whether a later one changes its answer. **The old
menus of all restaurants together may take an eighth of the memory limit,** which is `STET_MEMORY`,
or else the container's or the machine's memory. Past that, the restaurant whose old menus take the
most loses its oldest. They're all dropped if an owner's change might take the server past 70% of
the limit. A search whose menu was dropped gets `ERR restart`, even if its answer is the same.
Searches on a current menu carry on.

Connect with any line client, such as `nc 127.0.0.1 7000`, and type the lines that follow `>`:

    > LOGIN change-me-0123456789
    OK luigi
    > PUT ingredient tomato "basic"
    OK 1
    > PUT ingredient pine-nut "basic"
    OK 2
    > PUT ingredient pesto {"recipe":["pine-nut"]}
    OK 3
    > PUT group sauce {"min":1,"max":1,"options":[{"name":"pesto","contains":["pesto"]},{"name":"red","contains":["tomato"],"price":50,"swap":true}]}
    OK 4
    > PUT dish pasta {"price":900,"mealtimes":["dinner"],"contains":["wheat"],"groups":["sauce"],"max_swaps":1}
    OK 5
    > PUBLISH 5
    OK {"revision":5,"unknown":["wheat"]}
    > SEARCH luigi {"exclude":["pine-nut"],"budget":1000,"mealtime":"dinner"}
    OK 5
    > NEXT
    OK {"revision":5,"orders":[],"more":false}
    > PUT ingredient wheat "basic"
    OK 6
    > PUBLISH 6
    OK {"revision":6,"unknown":[]}
    > NEXT
    ERR restart "the menu has changed, so drop these results and search again"
    > SEARCH luigi {"exclude":["pine-nut"],"budget":1000,"mealtime":"dinner"}
    OK 6
    > NEXT
    OK {"revision":6,"orders":[{"dish":"pasta","price":950,"base_price":900,"choices":[{"group":"sauce","picks":[{"option":"red","price":50,"swap":true}]}]}],"more":false}

## The protocol

A request is one line, and so is its reply, which is `OK value` or `ERR reason "message"`.
src/rejection.stet explains each reason. Names are 1 to 64 of `a-z`, `0-9` and `-`. Prices are whole
cents, or whatever the currency's smallest unit is.

| Anyone | |
|-|-|
| `INGREDIENTS restaurant` | The names that the menu lists, for a diner to exclude. |
| `SEARCH restaurant wishes` | Starts the connection's search, in place of any other. `wishes` has `exclude`, `budget` and `mealtime`, and may have `allow_unlisted` and `prefer`. |
| `NEXT [count]` | The next 1 to 100 orders (20 by default), by dish name. A page ends early once its orders have 2,000 picks, so go by `more`. On `ERR restart`, drop the earlier pages and send SEARCH again. It works after the last page too, so a website can ask whether its results still hold. |
| `CHOOSE dish choices` | The best order of the dish that has these choices, for the connection's search, and what each option would come to. It can get `ERR restart` too. |
| `LOGIN token` | Lets the connection edit that token's restaurant. |

SEARCH refuses an exclusion that the menu doesn't list, since it may be misspelled. With
`"allow_unlisted":true` it's accepted, and still applies if a correction adds that ingredient. Each
page then ends with `"unlisted":[names]`, the exclusions that its menu doesn't list, even if there
are none. Show those to the diner, because a misspelled one excludes nothing.

With `"prefer":"cheapest"`, the default, the **best** order that works has the lowest price, and
then the fewest swaps. With `"usual"` it has the fewest swaps, and then the lowest price.

CHOOSE's `choices` maps some of the dish's groups to the options wanted, as in
`{"extras":["bacon"]}`. A named group gets exactly those, so `[]` means none, and the others are
filled in. The reply has `revision`, `order`, the dish's `max_swaps`, `groups`, and `unlisted` as on
a page. `groups` gives each `group` with its `min`, `max` and `options`. An option has the `total`
of the best order that takes it and keeps the choices in the *other* groups, or else `why` none
works:

    {"option":"wrap","price":-50,"swap":true,"total":1600}
    {"option":"egg","price":100,"swap":false,"why":"unsuitable"}

`why` is `limits`, `unsuitable` or `budget`. CHOOSE itself is refused for the first that applies of
`bad`, `no_search`, `restart`, `missing`, `unavailable`, those three, and `quota`. Only `restart`
ends the search. A search remembers the last accepted CHOOSE of up to ten dishes, and restarts if a
correction changes or rules out one of those orders. An accepted `{}` forgets that dish. The pages
are the same whatever is chosen.

| Owners | `kind` is `ingredient`, `group` or `dish` |
|-|-|
| `PUT kind name json`, `DELETE kind name` | Edits the draft, and returns its new revision. |
| `PUT revision kind name json`, `DELETE revision kind name` | The same, if the draft is still at that revision. Otherwise it gets `conflict`, and nothing changes. |
| `GET kind name`, `DRAFT` | Reads one entry, or the draft's revision and all its names. |
| `PUBLISH revision` | Makes the draft the menu, if it's still at that revision. Lists the `unknown` ingredients, up to 10,000, and the `blank` dishes if there are any. |
| `DISCARD revision` | Puts the draft back to the published menu, if it's still at that revision. |
| `CORRECT name json` | Sets one ingredient in both the menu and the draft, and leaves their other entries alone. Its reply is like PUBLISH's, and describes the corrected menu. |

**To edit an entry, ask DRAFT, then GET, and then PUT with the revision that DRAFT gave.** On
`conflict`, begin again from DRAFT. A PUT without a revision replaces whatever is there, even a
colleague's correction. `bad` and `login` come before `conflict`, and `missing` and `quota` after it.

CORRECT works even if the draft couldn't be published. Its reply's `revision` is the menu's, which
SEARCH reports, so ask DRAFT for the one to publish or discard. It's refused for the first that
applies of `bad`, `login`, `missing` (nothing was ever published), `quota` (the menu or the draft
would be over a draft's limits) and `invalid` (a recipe in the menu would contain itself).

CORRECT's reply has `"unused":true` if no recipe, option or dish of the corrected menu names that
ingredient, whatever the draft has. It was accepted, but check the spelling. **A slip onto another
name that's in use can't be noticed.**

It has `replaced` if the draft had unpublished work under that name, which is an entry that differed
both from the menu's and from the one sent. That's the entry as GET would have given it. The draft
no longer has it, so put back what's still true before the next PUBLISH. The fields come in the
order `revision`, `unknown`, `blank`, `unused`, `replaced`:

    OK {"revision":7,"unknown":[],"replaced":{"recipe":["gluten","sesame"]}}

- An **ingredient** is `"basic"`, `"unknown"` or `{"recipe":[names]}`. A sauce is a recipe. So is a
  member of a family: if almond is `{"recipe":["tree-nut"]}`, excluding tree-nut rules it out. But
  excluding almond doesn't rule out plain tree-nut, so **websites should send the family's name
  too**, as in `"exclude":["almond","tree-nut"]`. A name that's used but not listed is unknown. List
  every common allergen, even if nothing uses it, so that diners can see how it's spelled.
- A **group** has `options`, of which an order takes from `min` to `max`. An option has a `name` and
  what it `contains`. It may have a `price`, which is negative for a discount, and may be a `swap`.
- A **dish** has a `price`, its `mealtimes` (breakfast, lunch or dinner) and what it always
  `contains`. It may have a `title`, `groups`, and `max_swaps` for all its groups together, which is
  0 to 16, and 16 by default.
- A dish with an empty `contains` is **blank**, unless one of its groups has a `min` of 1 or more and
  no option with an empty `contains`. It can be published, but is never offered. An empty option,
  like "no sauce", suits everyone. **A list that's merely incomplete can't be noticed:** an almond
  tart that lists only flour is offered to a diner who excludes tree-nut.

## What's proved

These hold for any drafts, menus and diners. They go by the ingredients that the owner listed, and
can't tell whether a list is true. [Where the proofs stop](#where-the-proofs-stop) has the gaps that
they share.

**From the draft to the menu**

- An owner's request makes only the change that was sent, to the restaurant that the connection is
  logged in to. If the draft's rules refuse it, nothing changes.
- PUT and DELETE change the entry that they name and no other. DISCARD leaves exactly the published
  menu's entries, or none if there's no menu. Any change to an entry raises the draft's revision.
- The draft's rules give a PUT or DELETE `conflict` exactly when it names a revision that the draft
  isn't at. One that's accepted raises the revision, so no second edit is accepted for the same one.
- PUBLISH succeeds only at the draft's current revision. The menu then has exactly the draft's
  ingredients, recipes, groups and dishes, even if the PUBLISH is a repeat.
- After an accepted CORRECT, the menu and the draft both have the ingredient that was sent, and every
  other entry of both is as it was. The draft has a later revision.
- CORRECT's reply has `unused` exactly when no recipe, option or dish of the corrected menu names the
  ingredient.
- It has `replaced` exactly when the draft had an entry of that name that was neither the one sent nor
  the menu's, and that's the entry.
- If CORRECT's rules refuse it, nothing changes. They give `missing` exactly when the restaurant has
  no menu.
- A menu is only ever replaced by its whole draft or by correcting one ingredient, and always gets a
  later revision.
- No way of ordering a published dish has a negative price.
- A menu is read for a diner only if its restaurant has a token.

**Orders, on a page or from CHOOSE**

- Nothing in the dish or its chosen options is excluded or unknown, at any depth of recipes.
- The dish isn't blank, and it or one of its chosen options names an ingredient.
- An order takes the permitted number of each group's own options, none of them twice, and has no
  more swaps than the dish allows.
- Its price is the dish's price plus those of its options as the menu lists them. That's within the
  budget, and the dish is served at that mealtime. The order has the dish's title.
- An order that meets all of that *works*. A dish is offered if any order of it works, and none of
  those is better than the one on the page, by the diner's preference.

**Choosing**

- Each group that a CHOOSE names gets exactly those options, and no order that works and has them is
  better. It's answered for the dish and choices that were sent, with the same wishes and menus as a
  page would be.
- `missing`, `unavailable`, `limits`, `unsuitable` and `budget` are given only when they're true and
  no earlier one of them is. `quota` is given only if the order works and would be an eleventh to
  remember.
- `groups` has all the dish's groups and options, in order and as the menu lists them. An option has
  a total exactly when some order works that takes it and keeps the choices in the other groups.
  It's the price of the best one. Otherwise its `why` is the first reason that's true.
- A search starts with no choices remembered. An accepted CHOOSE replaces that dish's choices, or
  with `{}` forgets them. It keeps the other dishes' choices, and the diner's place in the pages.
  NEXT keeps all the choices.
- A change of menu restarts a CHOOSE exactly when it would restart a NEXT. Any other refusal leaves
  the search as it was.

**Pages**

- A page goes on from the diner's place with the next dishes that can be offered, in order of name,
  and skips or repeats none. It says `more` exactly when another remains, and then it's full, or has
  at least 2,000 picks.
- It's made for the budget, the mealtime and all the exclusions, listed or not, of a SEARCH that this
  connection sent. That a later SEARCH always ends that one, even if it's refused, is only tested.
- The restaurant's published menu is read afresh for each page.
- A page has `unlisted` exactly when its search has `allow_unlisted`. That's just the exclusions that
  the page's menu doesn't list, sorted and without repeats.

**Restarts**

- When the menu has changed, a search is compared with the very menu that it last saw. It restarts
  exactly when one of these has happened:
  - A dish has become available to it, is no longer available, or has a different order.
  - A CHOOSE that it remembers would get a different order, or be refused.
  - One of its exclusions was listed, and no longer is.
- At most four of a restaurant's menus are kept for that comparison. Those that are known to be old
  fit in their limit, and no other is dropped for want of memory. Noticing that a menu has been
  replaced, and measuring it, are only tested.
- A search whose menu has been dropped restarts even if nothing changed for it. That, and which
  menus are dropped first, are only tested.

**Privacy**

- A diner's requests reach the saved data only to read a published menu. What they get, even if it's
  a refusal, doesn't depend on any draft.
- The reply to an owner, and what their request changes, don't depend on another restaurant's draft
  or menu. That includes refusals and quotas.
- An owner can't change another restaurant's draft or menu, and only PUBLISH and CORRECT change their
  own menu. The menu that an accepted CORRECT leaves, and its revision, don't depend on the draft.

**Sharing the server**

- A request waits for a turn before it reads a menu or a draft, searches, or saves a change. It's
  only tested that each restaurant has its own turns, so that its crowd doesn't hold up another's.

### Where the proofs stop

- They begin at a parsed request. Those about pages, CHOOSE and CORRECT's reply end before the JSON
  is written.
- **Saving is only tested.** The proofs say what an owner's request does to the draft and the menu,
  but not that it has been saved when they get OK. `ERR unsure` isn't a refusal: the change may have
  been saved, so check, or send it again.
- **Carrying a search from one request to the next is only tested,** except for its restaurant and
  wishes. The proofs cover one NEXT or CHOOSE at a time, given the diner's place, their remembered
  choices, the revision that they last saw and the page's size.
- They cover calls that return, and not a panic or a lack of memory. The proofs about restarts and
  remembered choices suppose that searching the menus returns, and those about drafts suppose that
  listing and measuring a draft's entries do.
- They take the store's word for its tables and transactions. Those about saved data go from an
  empty store through each change, so they don't check a data folder that something else wrote.
- The privacy proofs trust src/talk.stet to remember who logged in, and to send the reply
  that it was given. They say nothing of timing, or of `try_later`, `unsure` and restarts for want
  of memory, which depend on the disk, memory and processors that all restaurants share.

## What's checked at run time

- Every save replaces a menu only with a later revision.
- The old menu that a search is compared with has its revision, and lists its exclusions unless the
  search has `allow_unlisted`.
- A menu that's made or loaded has each recipe after its parts, and every group that a dish names.

## What's only tested

- That requests are read and replies written correctly, that a token logs in to its own restaurant,
  and that each connection keeps its own search. Drawn runs of edits, publications, corrections,
  pages, choices and power failures are played to the server, and each reply is compared with a
  model's. Some are played again without one owner's edits, and everyone else has to get the same
  replies.
- That a restart or another SEARCH ends a search, that a search keeps its place and its choices
  between requests, and that NEXT uses the count that was sent.
- That a valid edit, draft or CORRECT is accepted, that a draft is refused for a problem that it
  really has, and that PUBLISH and CORRECT list the unknown ingredients and the blank dishes.
- When CORRECT gets `bad`, `login`, `quota` or `invalid`, and which of those comes first. That an
  edit gets `bad` and `login` before `conflict`.
- That a search is only too old once searches have been open on four later menus at once, or memory
  is short. Drawn runs of eight diners are compared with a model of the four menus.
- That a restaurant with no token looks as if it had never published, and loses nothing.
- Which of two equally good orders is chosen, and so that `{}` gets the page's very order. The order
  of a group's picks, the quotas of a draft and of a corrected menu, and the time limits.
- That old menus leave room for an owner's change. How much it needs is an estimate, which
  test/old_menus.py tries on servers that are nearly full.
- That large replies don't fill the memory, and that idle clients make way for others.
- That a change is saved before it gets OK. That a publication or a CORRECT is whole and stays saved,
  through crashes, power failures and bad disks.

The search is also compared with a model that tries every combination, on 7,000 random drafts, and
with a second one on dishes of up to 16 groups of 32 options. CHOOSE's orders, reasons and totals
are compared with the first model too.

test/run.py fills every count quota through the built server. On that menu, publishing takes about
0.2 s, a CORRECT about 0.1 s, each of its 250 pages about 0.01 s, and a CHOOSE that prices 512
options about 0.08 s. A restaurant whose 4 MiB are all one-letter names takes about 130 MB at rest,
and 500 MB while it publishes or corrects with searches open on old menus. Ten of the largest CHOOSEs
add about 0.5 MB to a search.
