# Notes

## Open questions about the spec
- **How long may a copy stay silent?** Linux doesn't say who made a folder, or why. A folder counts
  as fresh once it has stayed empty for the settle time. So a copy that makes a folder and then
  writes nothing at all for that long is taken for a person, and a person who fills a new folder
  sooner than that is taken for a copy.
- **Is a copy of a furnished folder kept up to date?** We say no, since it may be someone's record of
  how things stood.
- **Does a template revision take forms away?** We say yes, if they're untouched.

## Rules that must always hold
1. A form that someone has edited is never overwritten or removed.
2. A form that someone has deleted is never put back.
3. A folder that's being copied or moved in isn't furnished.
4. Folders that a template made never trigger templates without end.
5. A folder isn't furnished until it has its real name.
6. After a rename or a template revision, each form is either up to date or in the report.
