# Notes

## Open questions
None.

## Rules that must always hold
1. My batch of changes, or my restore, happens whole or not at all, and no call ever sees part of one.
2. Each call that I open ends exactly once, even when memory is short.
3. My call ends as soon as its element has appeared, vanished or settled, and never before, also
   when the cause is a change of text or a change to some other element.
4. The matches that I get are those that a fresh search would find, once each, in page order. A
   saved version is searched with the text that it had when it was saved.
5. My handle to a removed element never comes to mean another element.
6. A selector that's proposed to me finds my element, and no other, in every version that I named,
   and is the same in whatever order I name them.
7. After a restore, the page has just the tags, attributes and texts that it had when I saved it, in
   the same places and order.
8. My page lasts until its last connection ends, and no longer, even when memory is short.

## Other rules that a user would notice
### Pages and versions
- Nothing is saved to disk.
- Handles and call numbers count up from 1 in each page, and a restore gives out its new handles in
  page order. A change can name an element that an earlier change in its batch created.
- A moved element keeps its handle. The root can't be moved, removed or replaced.
- Saving under a name that's in use replaces that version. A name has 1 to 200 bytes.
- A version keeps the handles that it was saved with, even after a restore. So a query in a version
  returns those, and a proposal names its element by the handle that it has in each.
- A restore counts as a batch even if nothing differs.

### Names and escapes
- The case of ASCII letters doesn't matter in tags and attributes' names, but does in values. A name
  can't be empty, or have a space, a control character or any of `/<>=`.
- In a selector, `\0` means U+0000, where CSS has U+FFFD. An escape of no character is refused.
- A request with half of a surrogate pair in a string is refused.

### Calls
- A quiet period starts no earlier than its call, and only a whole batch's net effect disturbs it. So
  if the list of matches and their insides end up as they were, it isn't disturbed by a change that's
  undone, by a move, or by a change to what a `:has` or a test of text looks at elsewhere.
- A call that settles just as its time runs out has settled. A timeout of 0 looks at the page once.
- Calls that one request ends are ended in order of time, and then oldest first. An ending's
  `time_ms` is when it fell due, even if the clock was advanced past that.
- An ending comes after the reply to the request that caused it, and before the reply to any later
  request that reaches the page. Only `appeared` and `settled` have handles.

### Connections
- A line may end in LF or CR LF. A last line that has no end is ignored.
- A connection's calls end with it. If it can still be written to, it's sent a `canceled` for each.
- A line that isn't JSON (as an empty one isn't), is too long or stalls for a minute ends its
  connection, and so does a minute's silence before a page is opened. The last line is then a
  `closing`, as at a shutdown.
- If endings fill a connection's socket and it reads nothing for a minute, as at a breakpoint, it's
  reset.
- While a connection's own proposal is being worked out, its endings wait for that reply. If the
  proposal is still going about 3.5 s into a shutdown, the connection is reset.

### Proposals
- A proposal is short, but not always the shortest. Which one is found can depend on how the
  versions' names sort.
- A proposal only tests for whole attributes and classes, and never uses `:not` or part of a value.
  Each step is within 32 ancestors or earlier siblings of the next.
- A proposal writes a text as it's compared, and always in quotes. It may use `:text("")`. Where it
  uses text, an element's 100 shortest parts are of attributes and texts together.
