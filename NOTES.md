# Notes

## Open questions
SPEC.md is a brief, so these are decisions that the owner may want to change.

- **Whose time is it?** Tests have to be repeatable, so each page has its own clock, which moves
  only when a test advances it. No timeout or quiet period passes in real time.
- **What does "settles" mean?** The selector has matches, and for a given quiet period neither the
  list of them nor anything in or below them has changed.
- **What is "one element" in several versions?** A page often replaces an element with a new one
  that plays the same part, so the caller names the element in each version by its handle there.
- **How long does a page last?** Until its last connection ends. Nothing is saved to disk.
- **Do the limits have to work all at once?** They don't. On a full page, thousands of calls such as
  `a[href$=x]` can make a small batch hold up every connection for 10 s, and then be refused. And
  each call that waits to settle keeps its own list of matches, so 3,000 with 100,000 each take
  2.4 GB. Curing the first would take a search of only what a batch changed, and new proofs.
- **How hard should a proposal try?** It never uses `:not` or part of a value, so there's none for
  an `a` that swaps places with an `a.ad`. Nor is there if only an element's 101st shortest part
  tells it apart. Trying more would be slower, and give selectors that break more easily.
- **May a test be paused while endings are sent to it?** If they fill its socket and it reads
  nothing for a minute, as at a breakpoint, its connection is reset. Without that limit, a stuck
  client would keep its page for good.
- **What about half of a surrogate pair?** JavaScript writes one for a string that's cut in an
  emoji. The request is refused, though the half could be stored as U+FFFD.

## Rules that must always hold
1. My batch of changes happens whole or not at all, and no call ever sees part of one.
2. Each call that I open ends exactly once.
3. My call ends as soon as its element has appeared, vanished or settled, and never before.
4. The matches that I get are those that a fresh search would find, in page order.
5. My handle to a removed element never comes to mean another element.
6. A selector that's proposed to me finds my element, and no other, in every version that I named.

## Other rules that a user would notice
- Handles and call numbers count up from 1 in each page. A refused request uses none up, and a
  change can name an element that an earlier change in its batch created.
- A moved element keeps its handle. The root can't be moved, removed or replaced.
- The case of ASCII letters doesn't matter in tags and attributes' names, but does in values. A name
  can't be empty, or have a space, a control character or any of `/<>=`.
- In a selector, `\0` means U+0000, where CSS has U+FFFD. An escape of no character is refused.
- A quiet period starts no earlier than its call. A change that its own batch undoes doesn't
  disturb it, and nor does a move that leaves the list of matches and their insides as they were.
- A call that settles just as its time runs out has settled. A timeout of 0 looks at the page once.
- Calls that one request ends are ended in order of time, and then oldest first. An ending's
  `time_ms` is when it fell due, even if the clock was advanced past that.
- An ending comes after the reply to the request that caused it, and before the reply to any later
  request that reaches the page. Only `appeared` and `settled` have handles.
- A connection's calls end with it. If it can still be written to, it's sent a `canceled` for each.
- A line that isn't JSON, is too long or stalls for a minute ends its connection, and so does a
  minute's silence before a page is opened. The last line is then a `closing`, as at a shutdown.
- While a connection's own proposal is being worked out, its endings wait for that reply. If the
  proposal is still going 2 s into a shutdown, the connection is reset.
- Saving under a name that's in use replaces that version. A name has 1 to 200 bytes.
- A proposal is short, but not always the shortest. `no_selector` means that none was found, and not
  that none exists. In one version, an element that's under 64 levels deep gets one, unless that
  would be too long for a selector.
- A proposal is made of tags, positions, and whole attributes and classes. It uses no part of over
  200 bytes, and only an element's 100 shortest. Each step is within 32 ancestors or earlier siblings
  of the next.
- When memory is short, requests that could add data are refused as `full`, and the others go on.
  One that then runs out of memory is refused too. Only if that happens while its line is read, or
  after it has taken effect, is its connection reset.
