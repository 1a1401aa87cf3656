# Menus with workable substitutions

A TCP server that holds the menus of several restaurants. Owners edit ingredients, recipes, option
groups and dishes in a private draft, and publish it as a whole. A diner gives exclusions, a budget
and a mealtime, and pages through the dishes that can be made to fit, each with the cheapest choices
that work.

## Running it

    stet build
    OWNER_TOKENS=luigi:change-me-0123456789 tmp/main --listen 127.0.0.1:7000 --data data

OWNER_TOKENS is a comma-separated list of `restaurant:token`. Make real tokens with
`openssl rand -hex 16`. There's no TLS, so listen where only the websites can reach, or use a tunnel.

Connect with any line client, such as `nc 127.0.0.1 7000`, and type the lines that follow `>`:

    > LOGIN change-me-0123456789
    OK luigi
    > PUT ingredient tomato "basic"
    OK 1
    > PUT ingredient pine-nut "basic"
    OK 2
    > PUT ingredient pesto {"recipe":["pine-nut"]}
    OK 3
    > PUT group sauce {"min":1,"max":1,"options":[{"name":"pesto","contains":["pesto"]},{"name":"red","contains":["tomato"],"price":50,"swap":true}]}
    OK 4
    > PUT dish pasta {"price":900,"mealtimes":["dinner"],"contains":["wheat"],"groups":["sauce"],"max_swaps":1}
    OK 5
    > PUBLISH 5
    OK {"revision":5,"unknown":["wheat"]}
    > SEARCH luigi {"exclude":["pine-nut"],"budget":1000,"mealtime":"dinner"}
    OK 5
    > NEXT
    OK {"revision":5,"orders":[],"more":false}
    > PUT ingredient wheat "basic"
    OK 6
    > PUBLISH 6
    OK {"revision":6,"unknown":[]}
    > NEXT
    ERR restart "the menu has changed, so drop these results and search again"
    > SEARCH luigi {"exclude":["pine-nut"],"budget":1000,"mealtime":"dinner"}
    OK 6
    > NEXT
    OK {"revision":6,"orders":[{"dish":"pasta","price":950,"base_price":900,"choices":[{"group":"sauce","picks":[{"option":"red","price":50,"swap":true}]}]}],"more":false}

## The protocol

A request is one line, and so is its reply, which is `OK value` or `ERR reason "message"`.
src/rejection.stet explains each reason. Names are 1 to 64 of `a-z`, `0-9` and `-`. Prices are whole
cents, or whatever the currency's smallest unit is.

| Anyone | |
|-|-|
| `INGREDIENTS restaurant` | The names that can be excluded. |
| `SEARCH restaurant wishes` | Starts the connection's search, in place of any other. `wishes` has `exclude`, `budget` and `mealtime`. |
| `NEXT [count]` | The next 1 to 100 orders (20 by default), by dish name. On `ERR restart`, drop the earlier pages and send SEARCH again. It works after the last page too, so a website can ask whether its results still hold. |
| `LOGIN token` | Lets the connection edit that token's restaurant. |

| Owners | `kind` is `ingredient`, `group` or `dish` |
|-|-|
| `PUT kind name json`, `DELETE kind name` | Edits the draft, and returns its new revision. |
| `GET kind name`, `DRAFT` | Reads one entry, or the draft's revision and all its names. |
| `PUBLISH revision` | Makes the draft the menu, if it's still at that revision. Lists the unknown ingredients. |
| `DISCARD revision` | Puts the draft back to the published menu, if it's still at that revision. |

- An **ingredient** is `"basic"`, `"unknown"` or `{"recipe":[names]}`. A sauce is a recipe. So is a
  member of a family: if almond is `{"recipe":["tree-nut"]}`, excluding tree-nut rules it out. A
  name that's used but not listed is unknown.
- A **group** has `options`, of which an order takes from `min` to `max`. An option has a `name` and
  what it `contains`. It may have a `price`, which is negative for a discount, and may be a `swap`.
- A **dish** has a `price`, its `mealtimes` (breakfast, lunch or dinner) and what it always
  `contains`. It may have a `title`, `groups`, and `max_swaps` for all its groups together, which is
  0 to 16, and 16 by default.

## What's proved

For any menu and any diner, every order on a page obeys these:

- Nothing in the dish or its chosen options is excluded or unknown, at any depth of recipes.
- It takes the permitted number of each group's own options, none of them twice, and has no more
  swaps than the dish allows.
- Its price is the dish's price plus those of its options as the menu lists them. That's within the
  budget, and the dish is served at that mealtime.

An ingredient that's safe at every depth is never counted as unsuitable. And a cursor goes on into
a new revision only if that gives the diner exactly the same order, or lack of one, for every dish.

## What's only tested

- That no workable dish is missed, and that the choices are the cheapest. The search is compared
  with a model that tries every combination, on 5,000 random menus.
- That pages have each dish once, and that an unaffected search isn't restarted.
- That requests are read and replies written correctly, and each page is given the latest menu.
- That drafts are private, that the menu is what the draft said, and that a menu whose discounts
  could make a price negative is refused.
- That a publication is whole and stays saved, through crashes, power failures and bad disks.

Every save is checked at run time to replace a menu only with a later revision.

test/run.py fills every count quota through the built server. On that menu, publishing takes about
0.3 s and a page of 100 orders about 0.1 s.
