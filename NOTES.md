# Notes

## Open questions
- **How long is a clock tick, and whose clock is it?** SPEC.md doesn't say, and a file server's clock
  needn't agree with ours. We take a tick to be at most 3 seconds. On a network drive we never compare
  its clock with ours, so there a new or changed folder is listed by two refreshes before its listing
  is reused.
- **What should a search show below a folder that can no longer be read?** Old names with an old
  "confirmed" time might be useful, but a new index wouldn't have them. We drop them, and say so.

## Rules that must always hold
1. If a name had my fragment in it at the last refresh, a search finds it, and it finds nothing else.
2. On a still tree, a refreshed index gives the same answers as a new one, apart from their times.
3. A folder that changed within the same clock tick as its last listing is always listed again.
4. Every subfolder is checked, even if its parent hasn't changed.
5. A result never says that it was confirmed later than it really was.
6. No name can control my terminal, fake a line of results or be printed as another name's bytes.
7. A refresh changes nothing but the index. If it fails or is killed, the old index still works, and
   a damaged index is reported and never believed.
