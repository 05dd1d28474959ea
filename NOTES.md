# Notes

## Open questions about the spec
- **Do little words trade sounds?** Here they don't. "A", "the", "of", "and" and their kind stay put, so that a pack of lies becomes a lack of pies, and a cat in a hat never becomes "at kin a hat".
- **Which three words can a sound hop along?** Here, three in a row, not counting little words. Two words can trade from any distance.
- **What if the only real swaps name nothing that he can deliver?** Here he still slips. He writes the result on a slip of paper, and pins that up.
- **Does a customer take the thing away?** The spec says that a delivery stays in the shop, so here every customer finds a reason to leave it.

## Rules that must always hold
1. A slip moves only opening sounds. None is added or lost, and the rest of each word stays as it was.
2. Every word that comes out of a slip is in his vocabulary, and none of those is unfit for a child.
3. If any slip names something that he can deliver, he picks such a slip, and the most picturable of them.
4. He gets my order right when no real swap exists, and only then.
5. Whatever he delivers stays in the shop.
6. Every customer can be satisfied by ordering backward, and never by asking outright.
