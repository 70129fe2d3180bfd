# Notes

## Open questions
SPEC.md is a brief, so these are decisions that the owner may want to change.

- **Whose time is it?** Tests have to be repeatable, so each page has its own clock, which moves
  only when a test advances it. No timeout or quiet period passes in real time.
- **What does "settles" mean?** The selector has matches, and for a given quiet period neither the
  list of them nor anything in or below them has changed.
- **What is "one element" in several versions?** A page often replaces an element with a new one
  that plays the same part, so the caller names the element in each version by its handle there.
- **How long does a page last?** Until its last connection ends. Nothing is saved to disk.

## Rules that must always hold
1. My batch of changes happens whole or not at all, and no call ever sees part of one.
2. Each call that I open ends exactly once.
3. My call ends as soon as its element has appeared, vanished or settled, and never before.
4. The matches that I get are those that a fresh search would find, in page order.
5. My handle to a removed element never comes to mean another element.
6. A selector that's proposed to me finds my element, and no other, in every version that I named.
