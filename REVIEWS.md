# Reviews

## 2027-01-09, of b938984
Two bugs, both refusals on very large pages. I saw no wrong answer, lost ending or panic. Times are
from `stet build` on four cores, so a faster machine may need a larger input.

### Bugs
**1. A proposal for an element in a large page of repeated cards works for 30 s, and is refused.**
- Input: insert 16,000 cards under the root. Each is six `div`s, one inside the next, and every `div`
  has `class="flex flex-col items-start gap-2 px-4 py-2 text-sm border-l"`. Save as `a`, and send
  `{"op":"propose","targets":[{"version":"a","handle":96001}]}`, for the last card's innermost `div`.
- Right answer: a selector. NOTES.md says that in one version, an element that's under 64 levels deep
  gets one, and this is 6 deep. A query for `:last-child:nth-child(16000) > * > * > * > * > *` finds
  just that element, in 5 ms.
- What it did: `over_limit` after 30 s, in both tries. Smaller pages get an answer, but slowly: 11 s
  for 5,000 such cards, and 3 s for 1,000 cards of ten `div`s. It was also refused on 100,000 `div`s
  with the same eight attributes, as a binary tree and as chains of 20 or of 40.

**2. A large version that could be saved can't be restored while one call waits for it.**
- Input: insert a `ul` with 99,998 `li`s. The i-th has 100 attributes, `d0` to `d99`, each `v<i>`. Save
  as `v`, which takes 7 s. Remove the `ul`, and insert an `ol` that's filled likewise, with `w<i>`.
  Wait until `ul` appears, and restore `v`.
- Right answer: `restored`, with that call ended. The ticket says that any version that could be saved
  can be restored, however large or deep. Only its one second depends on no calls waiting. The
  warning in NOTES.md is about thousands of calls.
- What it did: `over_limit` after 10 s, in all three tries, and the page stayed as it was. With the
  call canceled, the same restore took 0.3 s. Few pages are this heavy: with 50 attributes on each
  element, a restore that affected one call took 4.6 s, and with 5 it took 0.5 s.

### For the owner to decide
- **Restoring the same version twice changes handles.** Save `ul > li` as `s`, remove the `li` (3), and
  restore: it's 4. Restore again with nothing changed: it's 5, and 4 is `removed`. A call that waits
  for the `ul` to settle starts its quiet period again. This is the second question in NOTES.md. Once
  one test has removed a fixture's element, every later reset does this, until the version is saved again.
- **A restore can't free a full server.** With `STET_MEMORY` at 200 MB, I saved the empty page and
  added text until that was refused. Restoring the empty page was then refused as `full`, and so was
  an unknown name. It worked after I had removed the elements. NOTES.md allows this, but the ticket
  says that any saved version can be restored.
- **A client that sends a whole fixture before it reads can lose its page.** 99,999 one-element batches
  in one write stalled for a minute, and the connection was reset. 20,000 took 0.4 s. That's how the
  server library holds off a caller, but NOTES.md only says it of endings, and not of replies.
- **One batch of moves can hit the 10 s limit with no call waiting.** Moving each of 99,998 siblings
  into the one before it was refused as `over_limit`. Shuffling them all took 2 s.

### What I tried
- 199,000 random steps over two sockets, against a model written afresh in Python. They had every kind
  of change and wait, 21,000 restores, 30,000 endings and 11,000 proposals, with odd names, texts and
  escapes. All agreed.
- Some 100 odd selectors and lines, and the edges of the limits on lines, nesting and selectors.
- Four connections that restore and wait at once, an ending in the middle of half a line, a half-closed
  socket, over a minute's silence, a stranger, a shutdown and a restart.
- Pages of 100,000 elements: restores with 5 to 100 attributes on each, 200 restores in a row with no
  growth in memory, and proposals in tables, feeds and trees.

## 2027-01-09, a second review, of b1eb3e6
One bug: a panic when memory runs short, which loses pages and can leave the server full with no
client connected. I saw no wrong answer. The first review's findings still stand, as no code has changed.

### Bug
**Removing attributes after a save makes the server panic, where it should refuse as `full`.**
- Input: start it with `STET_MEMORY=209715200` (200 MB). In 800 batches, insert a `p` under the root
  with a text of 100,000 `x`s and the attribute `hidden`. Save as `v`. All that is accepted. Then
  send one batch for each `p` in turn, with a `remove_attribute` of `hidden`.
- Right answer: `applied` for each, or else a refusal that leaves the connection and its page as they
  were. NOTES.md says that a request which runs out of memory is refused, and that its connection is
  only reset while its line is read or after it has taken effect. README.md lists that as tested.
- What it did: at about the 600th `p`, in every try, it logged a panic, "the shared state can't grow,
  because the process is near its memory limit". The connection was reset with no reply, and the page
  and its version were lost.

Two variants are worse:
- **It takes other tests' pages with it.** Use `STET_MEMORY=1048576000` and 5,000 `p`s, and let a second
  connection join the page and open one call. A third has a page of its own, with one `p` and a
  waiting call. After the reset, near the 2,000th `p`, the third sends a query for `p`. It should get
  `[2]`, since NOTES.md says that when memory is short, such requests go on. In all three tries it was
  reset too, its call got no ending, and its page was gone.
- **The server stays full after everyone has left.** Use 200 MB and 700 `p`s, and first let a second
  connection join and open 10,000 calls, until `#w0` to `#w9999` appear. After the reset, near the
  660th `p`, close the second connection too. The page should go, since it only lasts until its last
  connection ends. In all three tries, two minutes later and with no client connected, the server
  still held 147 MB, refused `open` as `full`, and reset a `join` of the old page.

I only tried this under `STET_MEMORY`, and didn't fill the machine's own memory.

### For the owner to decide
- **A proposal can miss an unchanged `id`, depending on the order of its targets.** Insert
  `div#cart.card.p-4 > button` (2 and 3) and `div#saved.card.p-4 > button`, and save as `a`. Move 3 into
  a new `div.card.p-4` inside 2, remove the class of 2, insert `div#ad.card.p-4 > button` before 2, and
  save as `b`. A proposal for 3 in `a` and `b` is refused as `no_selector`. For `b` and `a`, it's
  `#cart button`, which is right in both. If only 3 says "Buy", `use_text` gives `button:text("Buy")`,
  which a browser can't use. NOTES.md allows a miss, but this page has only eight elements.
- **Waiting for a growing list to settle turns half a second into two minutes.** Wait until `ul#feed`
  settles, and add an `li` with two children in each batch. 5,000 batches took 4 s, 10,000 took 22 s
  and 20,000 took 120 s. With no call waiting, 20,000 took 0.45 s. README.md gives the cost of one
  such batch, but not what that adds up to.
- **A reply can wait for slow requests that were sent after it.** An `advance`, written together with
  three batches that each ran into the 10 s limit, was answered after 30 s. A proposal doesn't hold
  back earlier replies in this way.
- **A client that hangs up during its proposal still counts until that's done.** Forty did so, each
  with 2 s of work. Half a second later, another connection's batch listed their calls as `ended`, and
  a tiny proposal on another page then took 8 s.

### What I tried
- Memory limits of 100 MB to 1 GB, with each kind of request that goes on when the server is full:
  searches, proposals, a `describe` of 15 MB, removals, cancels, `forget` and hanging up.
- 360 proposals on made-up pages of 2,000 to 10,000 elements with utility classes, across 2 to 100
  versions with wrappers, moves and new classes. All were right, and took under 0.6 s. Also shuffled
  tables with `use_text`, and 40 proposals at once while their version was forgotten.
- 9,000 connections on 4,500 pages, and 20,000 that opened a page and were reset, with no growth in
  memory. One page with 100 versions of 100,000 different elements each, which took 6 GB.
- A line that trickles in for 75 s, one that stalls while an ending goes out, and 70 s of slow
  requests with other clients in between. Repeated keys, `null`s, odd numbers and bytes in JSON, and
  `:contains` and `*=` on 15 MB of one letter.
