# Notes

## Open questions about the spec
- **Must old files be gone for the lineup to be reached?** The spec doesn't say. Here the lineup is
  reached once all its titles are playable, whatever else is on the drive. If expired licences have
  to be enforced, the lineup needs a list of files that must be absent.
- **Is last month's edition of a title playable?** Here it isn't: for a title in the lineup, only
  the lineup's manifest counts.
- **What are a pack's bytes?** Here they're the size that its manifest gives. A pack is carried
  whole, even if half of it is on the drive already, and counts again each time that it's applied.
- The spec gives no file formats. README.md has the ones that were chosen.

## Rules that must always hold
1. A pack is proposed only when its required files will be present at that step.
2. Following the plan leaves the drive with this month's whole lineup.
3. No other sequence gets there in fewer bytes, and I'm told that there's none only if there's none.
4. A title is called playable only if every one of its parts matches its manifest.
5. A pack that only half landed is never reported as landed.
6. The version label never overrides what the survey found.
7. A survey never changes the drive.
