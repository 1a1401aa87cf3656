# Reviews

## 2027-01-08, of commit eb2728e

I found one small bug. It gives no wrong order and loses nothing.

### What I tried, all through the built server

- About 500,000 random edits, publications, corrections, pages and choices, with 520 kills, against
  a new model that tries every combination. Every order, total, reason and restart agreed.
- Four owners sending CORRECT while three published and discarded, killed 25 times. No confirmed
  correction was lost, and no later search saw an older menu.
- Odd JSON, repeated and null fields, extreme numbers, a line cut short, and lines at 64 KiB.
- Six shapes of menu at the quotas, and a circle of 9,999 recipes. CORRECT took under 0.3 s.
- Crowds of 100 to 300 at one restaurant: empty pages, unread replies, huge searches and CORRECTs.
  The other restaurant was answered within 0.05 s.
- Wrong and repeated tokens, ten idle minutes, a write that fails, a second server on the same data,
  and data that was cut short, damaged, linked to, or replaced while in use.

### Bug: a search is restarted one menu early

Publish `bun` as `"basic"`, and a dinner dish `burger` that contains it, at revision 4. Then:

1. Four times over, a new diner sends SEARCH and NEXT and stays connected, and the owner sends
   `CORRECT salt "basic"`. Diners A, B, C and D are now on revisions 4, 5, 6 and 7, and the menu is
   at 8.
2. D sends `NEXT`, or `CHOOSE burger {}`, and gets OK at revision 8.
3. A sends `NEXT`.

A should get `OK {"revision":8,"orders":[],"more":false}`. Their answer hasn't changed, and NOTES.md
allows a restart only once searches have been open on four later menus at once. They've been open on
three: first 5, 6 and 7, and then 5, 6 and 8.

A gets `ERR restart "these results are from a menu that's too old, so search again"`. Searching again
gives the right answer, but forgets any choices.

### For the owner to decide

I saw each of these. They follow the documents or come from the server's libraries, but could hurt
someone. The worst are first.

1. **A misspelled CORRECT gets a clean OK.** `CORRECT buns {"recipe":["gluten","sesame"]}`, meant for
   `bun`, gets `"unknown":[]`, just as the right name would. A diner who excludes sesame is still
   offered the burger. Should the reply say that the name is new, or that nothing uses it?
2. **An option with an empty or incomplete list suits everyone.** A dish of gluten with the option
   `{"name":"sesame","contains":[]}` is offered, with that option, to a diner who excludes the listed
   ingredient `sesame`. PUBLISH warns of nothing, and CORRECT can't mend a group. Should it warn?
3. **Excluding a member doesn't exclude its family.** A diner who excludes only almond is offered a
   dish that lists plain `tree-nut`. Is it enough to ask the websites to send both names?
4. **With `allow_unlisted`, a misspelling excludes nothing.** `tree-nuts` gets the `tree-nut` dish,
   and the page's `unlisted` is the only sign. Do all the websites show it?
5. **Anyone who can reach the port can keep an owner from correcting.** With `STET_MEMORY=128M`, 64
   connections that each sent a line every two seconds got every LOGIN `the server is full`.
6. **A full draft blocks an urgent correction.** With 10,000 ingredients in the draft and a handful
   on the menu, `CORRECT lupin "basic"` gets `quota`, as the ticket asks.
7. **CORRECT replaces the draft's version without saying so.** If next season's `bun` had sesame,
   and today's is corrected to have almond, the draft's `bun` no longer has sesame. The ticket asks
   for this, but the next PUBLISH would then offer that bun to a diner who excludes sesame.
8. **A menu can be published that there's no memory to correct.** With `STET_MEMORY=256M`, 4 MiB of
   one-letter names was published, and CORRECT then closed the connection with no reply. It worked
   with 512M, which is about what README.md says that menu needs.
9. **Tampering with the data folder can bring back an uncorrected menu.** Just after the folder was
   moved away and a copy put in its place, one CORRECT got OK and was saved only in the moved folder.
   Four seconds later, changes were being refused. And when the log's last record was cut short by
   hand after a kill, the server started without that correction, and said so only in its own log.
   After a clean stop, it refuses to start on such a log.

## 2027-01-08, second review, of commit 5d1f3c8

The code is the same as in the review above, so I looked elsewhere. I found one bug. It loses
nothing, but it can stop an owner from correcting a menu.

### What I tried, all through the built server

- Long use: 20,000 CORRECTs on one connection, and hundreds on the largest menus. Memory and disk
  levelled off, and the slowest start afterwards took under 8 s.
- Up to 24 restaurants publishing, correcting and being searched at once. Nothing was refused. Beside
  six of the slowest menus, a small restaurant's CORRECT took 3.3 s at worst.
- Memory filled by menus, by old menus and by strangers' searches. The server never died. When
  menus had filled it, it started again under the same limit, with every one at its revision.
- During CORRECTs: 20 SIGTERMs, 20 handovers by `STET_TAKE_OVER`, and 25 kills in the middle of a
  rewrite of the log. No confirmed correction was lost. In the first two, no `try_later` had saved
  anything, and no page came from an older menu.
- 1,300 orders from groups of 21 or 32 options that were full of ties. Each obeyed NOTES.md on ties,
  extras and the order of picks, and CHOOSE got the same order.
- 20 forms of OWNER_TOKENS, odd titles and spacing, 5,000 requests sent at once and then half-closed
  or left unread, 500,000 made-up restaurants, and a limit of 128 open files.

### Bug: the old menus of idle diners can block every CORRECT

Start with `STET_MEMORY=256M`, and tokens for 24 restaurants. Each publishes `bun`, `sesame` and `b0`
to `b9` as `"basic"`, `i0` to `i4999` as recipes of those ten `b`s, and a dinner dish `burger` that
contains `bun`. The server then takes about 90 MB. Next:

1. At each restaurant in turn, a new diner sends SEARCH with no exclusions, then NEXT, and stays
   connected. Its owner then sends `CORRECT b0 "basic"`. Do this again with `b1`, `b2` and `b3`.
2. One of the owners sends `CORRECT bun {"recipe":["sesame"]}`.
3. A new diner there searches, excluding sesame.

Every CORRECT should get OK, and the last diner should get no burger. That's what happens if step 1
has no diners, so the menus fit. README.md says that old menus don't fill the memory, and none of
the ticket's refusals applies. An old menu only spares a diner a restart.

Instead, from the 45th CORRECT on, each one's connection is closed with no reply, and nothing is
saved. **The diner who excludes sesame is still offered the burger.** I repeated steps 2 and 3 for
two minutes, with the same result. CORRECT worked again as soon as the idle diners had disconnected.
The server's log says `task stopped: Memory`. It takes many large menus for the memory: 12 of these
restaurants were fine, and 20 weren't.

### For the owner to decide

I saw each of these, and none is in the list above. They follow the documents or come from the
server's libraries, but could hurt someone. The worst are first.

1. **A colleague's edit can undo a correction unnoticed.** A reads `bun`, a recipe of gluten. B
   corrects it to have sesame. A puts their edited copy, with gluten and milk, and publishes the
   revision that PUT returned. There's no `conflict`, and the burger is offered again to a diner who
   excludes sesame. Should PUT be able to name the revision that was read?
2. **Of two orders of one dish, only the second is watched.** A diner who excludes sesame sends
   CHOOSE for a burger in a wrap, and then for one in a roll. The wrap is corrected to have sesame.
   If the page's own burger has neither, NEXT gets OK, so a website that checks a basket by NEXT
   would pass both. Should README.md tell websites to repeat each CHOOSE before ordering?
3. **A required side hides a forgotten list.** `satay` with `"contains":[]` and a required choice of
   drink isn't blank. PUBLISH warns of nothing, and a diner who excludes peanut is offered it.
4. **A family that's entered the other way round excludes nothing.** With `tree-nut` as
   `{"recipe":["almond","walnut"]}`, a diner who excludes tree-nut is offered an almond tart.
   README.md gives the right way, but this one is as natural, and PUBLISH gives no sign of it.
5. **Strangers can block CORRECT even for an owner who is already connected.** With
   `STET_MEMORY=256M` and three menus of 9,000 ingredients, 124 connections kept sending 64 KiB
   searches and long CHOOSEs. 207 of that restaurant's 223 CORRECTs were cut off with no reply.
6. **A weak token is soon guessed, and wrong tries aren't logged.** From the same machine, as through
   a tunnel, I found the token `4821` in under a second. The server only warns of it as it starts.
   It also starts with `luigi:aaa mei:bbb`, which lacks a comma, and then neither can log in.
7. **An extra's total leaves out the extras already chosen in its group.** With a budget of 1200, a
   burger at 1000 and bacon at 200 chosen, egg at 100 shows `"total":1100`. Adding it to the bacon
   gets `ERR budget`. Do the websites know that it's the total in place of bacon?
8. **The largest entries can't be put back as GET gives them.** GET adds the defaults, so a group
   that was put in 65,299 bytes came back as about 66,000, which is too long for a line.
