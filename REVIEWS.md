# Reviews

## 2027-01-08, of commit eb2728e

I found one small bug. It gives no wrong order and loses nothing.

### What I tried, all through the built server

- About 500,000 random edits, publications, corrections, pages and choices, with 520 kills, against
  a new model that tries every combination. Every order, total, reason and restart agreed.
- Four owners sending CORRECT while three published and discarded, killed 25 times. No confirmed
  correction was lost, and no later search saw an older menu.
- Odd JSON, repeated and null fields, extreme numbers, a line cut short, and lines at 64 KiB.
- Six shapes of menu at the quotas, and a circle of 9,999 recipes. CORRECT took under 0.3 s.
- Crowds of 100 to 300 at one restaurant: empty pages, unread replies, huge searches and CORRECTs.
  The other restaurant was answered within 0.05 s.
- Wrong and repeated tokens, ten idle minutes, a write that fails, a second server on the same data,
  and data that was cut short, damaged, linked to, or replaced while in use.

### Bug: a search is restarted one menu early

Publish `bun` as `"basic"`, and a dinner dish `burger` that contains it, at revision 4. Then:

1. Four times over, a new diner sends SEARCH and NEXT and stays connected, and the owner sends
   `CORRECT salt "basic"`. Diners A, B, C and D are now on revisions 4, 5, 6 and 7, and the menu is
   at 8.
2. D sends `NEXT`, or `CHOOSE burger {}`, and gets OK at revision 8.
3. A sends `NEXT`.

A should get `OK {"revision":8,"orders":[],"more":false}`. Their answer hasn't changed, and NOTES.md
allows a restart only once searches have been open on four later menus at once. They've been open on
three: first 5, 6 and 7, and then 5, 6 and 8.

A gets `ERR restart "these results are from a menu that's too old, so search again"`. Searching again
gives the right answer, but forgets any choices.

### For the owner to decide

I saw each of these. They follow the documents or come from the server's libraries, but could hurt
someone. The worst are first.

1. **A misspelled CORRECT gets a clean OK.** `CORRECT buns {"recipe":["gluten","sesame"]}`, meant for
   `bun`, gets `"unknown":[]`, just as the right name would. A diner who excludes sesame is still
   offered the burger. Should the reply say that the name is new, or that nothing uses it?
2. **An option with an empty or incomplete list suits everyone.** A dish of gluten with the option
   `{"name":"sesame","contains":[]}` is offered, with that option, to a diner who excludes the listed
   ingredient `sesame`. PUBLISH warns of nothing, and CORRECT can't mend a group. Should it warn?
3. **Excluding a member doesn't exclude its family.** A diner who excludes only almond is offered a
   dish that lists plain `tree-nut`. Is it enough to ask the websites to send both names?
4. **With `allow_unlisted`, a misspelling excludes nothing.** `tree-nuts` gets the `tree-nut` dish,
   and the page's `unlisted` is the only sign. Do all the websites show it?
5. **Anyone who can reach the port can keep an owner from correcting.** With `STET_MEMORY=128M`, 64
   connections that each sent a line every two seconds got every LOGIN `the server is full`.
6. **A full draft blocks an urgent correction.** With 10,000 ingredients in the draft and a handful
   on the menu, `CORRECT lupin "basic"` gets `quota`, as the ticket asks.
7. **CORRECT replaces the draft's version without saying so.** If next season's `bun` had sesame,
   and today's is corrected to have almond, the draft's `bun` no longer has sesame. The ticket asks
   for this, but the next PUBLISH would then offer that bun to a diner who excludes sesame.
8. **A menu can be published that there's no memory to correct.** With `STET_MEMORY=256M`, 4 MiB of
   one-letter names was published, and CORRECT then closed the connection with no reply. It worked
   with 512M, which is about what README.md says that menu needs.
9. **Tampering with the data folder can bring back an uncorrected menu.** Just after the folder was
   moved away and a copy put in its place, one CORRECT got OK and was saved only in the moved folder.
   Four seconds later, changes were being refused. And when the log's last record was cut short by
   hand after a kill, the server started without that correction, and said so only in its own log.
   After a clean stop, it refuses to start on such a log.
