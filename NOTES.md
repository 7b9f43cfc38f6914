# Notes

## Open questions about the spec
- **What is "a newer save through the wrapper"?** Both readings are supported: the editor writes the
  file and fires its wrapped plugins again, or it hands the text to `turns save`.
- **Who takes part in a round?** Nothing lists the plugins, so it's those whose wrappers arrive before
  the round ends. Each wrapper holds the round open for `--gather`. One that comes after the end opens
  a new round, in which the earlier plugins have no say.
- **What if a plugin fails, hangs or is killed?** It hasn't accepted the result, so the whole round ends
  and the saved text stays. The other choice was to go on without it.
- **What if the text never settles and never repeats,** as with a counter in a header? The spec gives no
  limit, but such a round would fill the disk. So it ends at `--max-changes`, and isn't called a quarrel.

## Rules that must always hold
1. My file only ever gets a result that every plugin in the round has seen and left unchanged.
2. A newer save cancels the round, and the round never overwrites it.
3. If earlier contents come back, the round stops and my saved text stays.
4. A plugin is blamed only if it changed the text within the cycle, and all that did are named.
5. Plugins take turns, each on a private copy, so my file is never half edited, whatever is killed.
6. A plugin or wrapper that dies doesn't leave the others waiting, or spoil the next save.
