# Notes

## Open questions
- A small batch inside a match should be cheap if it has no element that the selector could match.
  Does that cover selectors such as `h2 + ul`, `ul:first-child` or `ul:not(:empty)`? For now it
  doesn't. A new child shifts its siblings and changes its ancestors' text, so those count as the
  batch's elements, and the page is searched again. Avoiding that would take an index that every
  batch keeps up to date.

## Rules that must always hold
1. My batch of changes, or my restore, happens whole or not at all, and no call ever sees part of one.
2. Each call that I open ends exactly once.
3. My call ends as soon as its element has appeared, vanished or settled, and never before, also
   when the cause is a change of text or a change to some other element.
4. The matches that I get are those that a fresh search would find, once each, in page order. A
   saved version is searched with the text that it had when it was saved.
5. My handle to a removed element never comes to mean another element.
6. A selector that's proposed to me finds my element, and no other, in every version that I named,
   and is the same in whatever order I name them.
7. After a restore, the page has just the tags, attributes and texts that it had when I saved it, in
   the same places and order.
8. When memory is short, my calls still end exactly once, and my page lasts until its last connection
   ends, and no longer.

## Other rules that a user would notice
- A page lasts until its last connection ends. Nothing is saved to disk.
- No timeout or quiet period passes in real time. Each page has its own clock, which a test moves.
- Handles and call numbers count up from 1 in each page. A refused request uses none up, and a
  change can name an element that an earlier change in its batch created.
- A moved element keeps its handle. The root can't be moved, removed or replaced.
- The case of ASCII letters doesn't matter in tags and attributes' names, but does in values. A name
  can't be empty, or have a space, a control character or any of `/<>=`.
- In a selector, `\0` means U+0000, where CSS has U+FFFD. An escape of no character is refused.
- A request with half of a surrogate pair in a string is refused.
- `:text` and `:contains` compare an element's full text, which is its own and then its children's.
  On both sides, a run of spaces, tabs, line ends, form feeds and no-break spaces counts as one
  space, or as nothing at either end. To `:empty`, a space is text.
- No `:has` may stand inside another, at any depth. Its steps count toward a selector's 64, and a
  selector with more is refused as `over_limit`, as any other is.
- A call to settle is disturbed only by a change in its list of matches, or in or below one. A change
  to what a `:has` or a text test looks at elsewhere doesn't count, if the list stays as it was.
- A quiet period starts no earlier than its call. A change that its own batch undoes doesn't
  disturb it, and nor does a move that leaves the list of matches and their insides as they were.
- A call that settles just as its time runs out has settled. A timeout of 0 looks at the page once.
- Calls that one request ends are ended in order of time, and then oldest first. An ending's
  `time_ms` is when it fell due, even if the clock was advanced past that.
- An ending comes after the reply to the request that caused it, and before the reply to any later
  request that reaches the page. Only `appeared` and `settled` have handles.
- A connection's calls end with it. If it can still be written to, it's sent a `canceled` for each.
- A line that isn't JSON, is too long or stalls for a minute ends its connection, and so does a
  minute's silence before a page is opened. The last line is then a `closing`, as at a shutdown.
- If endings fill a connection's socket and it reads nothing for a minute, as at a breakpoint, it's
  reset.
- While a connection's own proposal is being worked out, its endings wait for that reply. If the
  proposal is still going 2 s into a shutdown, the connection is reset.
- Saving under a name that's in use replaces that version. A name has 1 to 200 bytes.
- A restore counts as one batch, even if nothing differs. It moves no clock, and changes no version.
- In a restore, an element that has been in the page ever since the save keeps its handle. The others
  get new ones, in page order, and again at each later restore of that version. A version keeps the
  handles that it was saved with, so a query or a proposal that names it still uses those.
- A page may replace an element with one that plays the same part, so a proposal's caller names the
  element in each version by its handle there.
- A proposal is short, but not always the shortest. `no_selector` means that none was found, and not
  that none exists. Which one is found can depend on how the versions' names sort.
- A proposal is made of tags, positions, and whole attributes and classes, and never uses `:not` or
  part of a value. With `use_text`, and only if those give none, it may also use `:text("…")` and
  `:has(:text("…"))`. Each step is within 32 ancestors or earlier siblings of the next.
- A proposal writes a text as it's compared, and always in quotes. It may use `:text("")`.
- Where a proposal uses text, an element's 100 shortest parts are of attributes and texts together.
- The limits don't all hold at once. On a full page, thousands of calls such as `li:text("Job 7")`,
  which name nothing rare, can make a small batch hold up every connection for 10 s, and then be
  refused. Each call that waits to settle keeps its own list of matches, so 3,000 with 100,000 each
  take 2.4 GB, and twice that if page order isn't the order of their handles.
- When memory is short, a restore is held back just if its version has more elements than the page.
- A request that runs out of memory is refused as `full`, or as `over_limit` if it's too large by
  itself. Only if that happens while its line is read, or while its reply or endings are written, is
  its connection reset. Hundreds of clients that leave large replies unread on a full server can
  cause that.
