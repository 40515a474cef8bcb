# Notes

## Open questions about the spec
None.

## Rules that must always hold
"Limits" in README.md lists the cases in which the watcher is known to fall short of these.

1. Nobody's work is overwritten or removed, by any template or change of details. That goes for a
   form that someone has edited, and for their own files.
2. A form or a subfolder that someone has deleted is never put back, by any template. It doesn't come
   back because a template was rearranged or details changed, or because its folder was copied,
   moved, restored or remade by the watcher.
3. A folder that's being copied or moved in isn't furnished.
4. A folder isn't furnished until it has its real name.
5. Templates never set off one another without end, whether by the folders or the sheets they make.
6. Nothing is put off in silence. After a rename or a revision each form is soon either up to date or
   in the report, however busy its folder is. Each request is soon either met or in the report, also
   while a copy goes on elsewhere.
7. An untouched form that its template still has is never lost from a folder.
8. The report never calls a form that nested templates share edited or deleted unless it is.
9. A form gets details only from its furnished folder's sheet and those above, never from another
   site's or job's. No detail puts anything outside that folder.
10. Meeting a request never overwrites, renames or removes anything that was in the folder. There
    are two exceptions. A furnished folder that's moved or renamed to fit another template changes
    over as it would with no request. And a sheet that a requested template brings counts like any
    other, so untouched forms in the furnished folders below it get its details.
11. No two watchers run on trees that overlap.

## Other rules
**Which folders are furnished**
- A folder is fresh once it has stayed empty for the settle time. So a copy that makes a folder and
  then writes nothing for that long is taken for a person, and a person who fills a new folder
  sooner is taken for a copy. Renaming it in that time starts the wait again.
- A folder that's made under a placeholder name, and given a real one while it's empty, is fresh
  from that rename. It waits only until it's quiet itself, and nothing in it is being written. So
  does one that's found with a placeholder name at a start, and is then named while it's empty.
- But one that turned up inside new folders waits with them, even for writing elsewhere, and is
  listed meanwhile. It's part of a copy if they have files outside the folders that were named in
  that way, even if its new name took it out of them.
- Of a new tree of empty folders, only the innermost are fresh.
- A folder that was empty and unnamed before the first run counts as a new one.
- A folder that's made while the watcher is stopped is furnished only if it's still empty.
- A folder that was judged a copy or a move stays one until a request in it is met, even if it's a
  copy of a furnished folder. New folders that arrive inside it are part of it, even empty ones.
- An empty folder that turns up just as files begin to be written anywhere in the tree isn't judged
  until that writing stops, since some copiers make their folders first. Writing has stopped once
  its files are closed and its folder is quiet, along with any folders that turned up with it. That
  wait has no limit.
- A file that's moved in from outside the tree counts as being written.
- A document that has a lock file beside it (see "Forms") doesn't count as being written, and nor
  does the lock file. Nor do more writes to a file, such as a log, that had gone quiet but
  stayed open.
- What a file manager leaves behind, such as .DS_Store or Thumbs.db, doesn't count as contents.
- A fresh folder that no template fits keeps waiting for as long as it's empty or unnamed. Once it
  has both a name and contents, it's furnished only on request.
- Hidden folders, and those inside them, are never furnished. Links are never followed.
- A subfolder that a template made may be furnished in turn, but not from a template that any folder
  above it has. If a rename gives those other templates, it may then be furnished after all.

**Requests**
- A request is a plain file, so a link isn't one. In a template it's a form like any other, and is a
  request only where it's put. Anywhere else in Templates it means nothing.
- A request waits for a real name, the templates and its sheets. In a folder that has never been
  furnished it also waits for the end of a copy, for quiet and for closed files, and is listed after
  five settle times if the folder is never quiet. In a furnished one it waits only as an update does.
- A move from the same disk ends at once. A copy ends when its folder is judged, so a request that's
  put in sooner came with the folder. That includes one in a new folder that isn't fresh yet. Until
  then it's "not furnished yet", and after five settle times the remark says "came with the folder".
- One that came with its folder still doesn't count once it's given the other request name, or other
  permissions, or the folder has been in the trash. A second request beside it counts.
- In a restored tree, a request counts only if its folder is found again, and had none that came
  with it. If .furnish/census alone is lost, none that's there at the next start counts.
- A request doesn't give a folder that a template made the template of a folder above it (rule 5).
- If all of .furnish is lost but the report is still there, each folder that has a request at the
  next start is taken for a furnished one whose record is lost, so its requests are refused (rule 2).
- A request isn't met while the folder has a .furnish-draft, as a copy may, since that would be
  removed (rule 10). That's under Problems.
- A request counts as contents when a new folder is judged, but it doesn't put a fresh folder in use.
- In a folder that's being kept up to date it's already met, and brings nothing back. So it isn't
  listed, even if it came back with that folder from outside ROOT.
- In a folder whose template no longer applies, a new request gets the template that fits now. What
  was deleted stays deleted. An untouched form or subfolder that the new template would change or
  drop is left as it is, and is listed, until it's what that template gives.
- A request that was met doesn't ask again, unless it's saved again or restored, or is put back
  after the watcher has seen it gone.

**Busy folders**
- Any change in a folder, at any depth, keeps it from being quiet for the settle time.
- That puts off a furnished folder's update for ten settle times at most. Such an update doesn't
  rename or remove a subfolder that isn't quiet, and puts nothing in one that may be a copy. What
  has to wait is listed.
- A new folder that a template fits, and that's still not quiet after ten settle times, is listed as
  "not furnished yet". It isn't judged or furnished until it's quiet.
- Templates aren't read until they're quiet. After ten settle times, that's in the report.

**Forms**
- A form is untouched if it has exactly the bytes that the watcher wrote. So one that's restored
  from the trash, or whose edit is undone, is updated again.
- A file that already has a form's name stands in for that form from then on, even in a fresh folder.
- A form that someone renames or moves counts as deleted. A deleted subfolder isn't put back, even
  for a new form.
- A form that's open for writing waits until it's closed. So does one of which Linux won't say, as
  on a network mount, and one that has any of three lock files beside it: LibreOffice's
  `.~lock.NAME#`, Microsoft Office's `~$NAME` and Vim's `.NAME.swp`.
- A subfolder is renamed with everything in it, once nothing in it is open. It's removed only if
  empty. One that a person made before the template had it keeps its name, and is in the report.
- A subfolder that someone makes in place of one of the template's is taken for that one.
- A name that's left by a deleted form or subfolder may go to a different one. From then on the
  deleted one isn't recognized if it's restored, and the report lists it under its new name.
- An edited form keeps its name, so a form that should have that name waits, and is in the report.
- If a template gives two things the same name, one of them gets it and the other is in the report.
  A trade of names that this would leave half done isn't begun.
- While forms or subfolders trade names, one is briefly at the top of the folder as
  "Renaming 1 NAME".
- If an edit was caught in the middle of an update and its name has since been taken, it's saved at
  the top of the folder as "Recovered 1 NAME".
- New forms and subfolders get their folder's permissions, and its owner and group where the watcher
  may set those.
- A CSV form's separator is whichever of comma, semicolon and tab splits the most of its rows.
- A blank with no value is left as it's written. A pattern's blank takes as little as it can, and
  takes the place of a built-in one of the same name.

**Templates**
- A revision that drops a form removes its untouched copies.
- Forms with the same contents are told apart by their files, and failing that by their places and
  names. A form whose contents changed is known by its place, its filled-in path or its file name.
- A dropped form or subfolder that someone had deleted stays deleted if its template gets it again.
- A folder's template is chosen again when its path changes. If it's another one, the old template's
  untouched forms make way for the new one's. A deleted form also stands for one of the new
  template's that has its name or contents, and is still deleted if the folder goes back.
- A folder that no template fits any more, or whose template was renamed or removed, is left as it
  is, unless it's given a request.
- Hidden files and editors' leftovers in a template are ignored. Those include files named `*~`,
  `#*#`, `*.tmp`, `*.bak`, `*.wbk` and `*.xlk`.
- While any template has a bad pattern, a link, an unreadable file or one that's being written, the
  last good set stays in use. After a restart there's none, so nothing is furnished until it's
  mended.

**Nested templates**
- A subfolder that two templates give is one subfolder, and passes between them as a form does.
- A template that renames a shared form leaves the file to the others, and gets a new one under the
  new name. But if the form was edited or deleted, it gets none, and that's in the report.
- A shared subfolder stays where it is with people's files, and the template that renames it gets a
  new one.
- A form or subfolder that's renamed to a path which another template has becomes one with that, if
  both are untouched. A subfolder has to be empty too. Otherwise it keeps its name, and is listed.
- A shared form passes to the inner template if someone renames or moves the inner folder. It
  doesn't pass just because its owner's template was renamed or removed, or no longer fits.
- An inner folder that the watcher removes and makes again goes on as if it had stayed, with its
  template and its date. It's known by the template's subfolder, or else by its place or its path.
  It's a new folder if a person makes it.
- If someone removes an inner folder and makes it again, it doesn't get the forms and subfolders
  that an outer template gives too, since those count as deleted. It gets its template's others.
- If a person made the inner folder, each shared form or subfolder that it lacks and that another
  template owns is listed as deleted, even if there has been no revision.

**Sheets**
- A sheet is a file called exactly "Form details.txt", of 65,536 bytes at most. A folder or a pipe
  with that name is a sheet that can't be read.
- Spaces may come before a comment's #, and a comment needn't be UTF-8. A line with no value is
  still a mistake if its name can't be a blank's, or already has a value.
- A sheet is being written until it's closed and has been quiet for the settle time. Being open in
  an editor doesn't count. One that keeps changing is under Problems after five settle times.
- A folder whose turn comes while it has to wait for a sheet is listed, in place of its missing
  values. If it's busy, its next turn may be another ten settle times away.
- A template's sheet has to be quiet like any other, so the forms that come with it get its details
  one settle time later.
- A form is a sheet if it has that name with no details filled in, or still has it from before. A
  detail may not give a form or a subfolder that name (rule 5), so it's listed as not allowed.
- A form that an outer template puts in an inner folder gets the outer folder's details, and its
  missing values are listed under the outer folder. A shared form goes by its owner.
- For missing values, a subfolder is untouched whatever is in it, and a form even while it's open.

**Records and watchers**
- If the whole tree is restored or moved to another disk while the watcher is stopped, its folders
  are found again by the paths that they last had. That goes for a restore into the emptied root
  too, whatever is left in hidden folders and lost+found. A job that was put there gives way to the
  restored one at its old path. A single folder that's restored counts as a copy.
- Which tree a watcher is on goes by where its ROOT leads. One that a link in ROOT points to is a
  separate tree, since that link isn't followed.
- A damaged record or census stops the watcher from starting, until it's restored or removed. A
  folder whose record is lost is left as it is.
