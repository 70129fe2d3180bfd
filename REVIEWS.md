# Reviews

## 2027-01-09, of b938984
Two bugs, both refusals on very large pages. I saw no wrong answer, lost ending or panic. Times are
from `stet build` on four cores, so a faster machine may need a larger input.

### Bugs
**1. A proposal for an element in a large page of repeated cards works for 30 s, and is refused.**
- Input: insert 16,000 cards under the root. Each is six `div`s, one inside the next, and every `div`
  has `class="flex flex-col items-start gap-2 px-4 py-2 text-sm border-l"`. Save as `a`, and send
  `{"op":"propose","targets":[{"version":"a","handle":96001}]}`, for the last card's innermost `div`.
- Right answer: a selector. NOTES.md says that in one version, an element that's under 64 levels deep
  gets one, and this is 6 deep. A query for `:last-child:nth-child(16000) > * > * > * > * > *` finds
  just that element, in 5 ms.
- What it did: `over_limit` after 30 s, in both tries. Smaller pages get an answer, but slowly: 11 s
  for 5,000 such cards, and 3 s for 1,000 cards of ten `div`s. It was also refused on 100,000 `div`s
  with the same eight attributes, as a binary tree and as chains of 20 or of 40.

**2. A large version that could be saved can't be restored while one call waits for it.**
- Input: insert a `ul` with 99,998 `li`s. The i-th has 100 attributes, `d0` to `d99`, each `v<i>`. Save
  as `v`, which takes 7 s. Remove the `ul`, and insert an `ol` that's filled likewise, with `w<i>`.
  Wait until `ul` appears, and restore `v`.
- Right answer: `restored`, with that call ended. The ticket says that any version that could be saved
  can be restored, however large or deep. Only its one second depends on no calls waiting. The
  warning in NOTES.md is about thousands of calls.
- What it did: `over_limit` after 10 s, in all three tries, and the page stayed as it was. With the
  call canceled, the same restore took 0.3 s. Few pages are this heavy: with 50 attributes on each
  element, a restore that affected one call took 4.6 s, and with 5 it took 0.5 s.

### For the owner to decide
- **Restoring the same version twice changes handles.** Save `ul > li` as `s`, remove the `li` (3), and
  restore: it's 4. Restore again with nothing changed: it's 5, and 4 is `removed`. A call that waits
  for the `ul` to settle starts its quiet period again. This is the second question in NOTES.md. Once
  one test has removed a fixture's element, every later reset does this, until the version is saved again.
- **A restore can't free a full server.** With `STET_MEMORY` at 200 MB, I saved the empty page and
  added text until that was refused. Restoring the empty page was then refused as `full`, and so was
  an unknown name. It worked after I had removed the elements. NOTES.md allows this, but the ticket
  says that any saved version can be restored.
- **A client that sends a whole fixture before it reads can lose its page.** 99,999 one-element batches
  in one write stalled for a minute, and the connection was reset. 20,000 took 0.4 s. That's how the
  server library holds off a caller, but NOTES.md only says it of endings, and not of replies.
- **One batch of moves can hit the 10 s limit with no call waiting.** Moving each of 99,998 siblings
  into the one before it was refused as `over_limit`. Shuffling them all took 2 s.

### What I tried
- 199,000 random steps over two sockets, against a model written afresh in Python. They had every kind
  of change and wait, 21,000 restores, 30,000 endings and 11,000 proposals, with odd names, texts and
  escapes. All agreed.
- Some 100 odd selectors and lines, and the edges of the limits on lines, nesting and selectors.
- Four connections that restore and wait at once, an ending in the middle of half a line, a half-closed
  socket, over a minute's silence, a stranger, a shutdown and a restart.
- Pages of 100,000 elements: restores with 5 to 100 attributes on each, 200 restores in a row with no
  growth in memory, and proposals in tables, feeds and trees.
