# Reviews
Bugs 1, 5, 6 and 9 have since been fixed. The owner has settled gaps 1 and 2, since a request that
comes with its folder no longer counts, and has let bug 2 and gap 3 stand. The rest are open.

## 2027-01-09, at a350f32
I read all the code, and ran the built program on a real disk, as root. I tried requests with copies,
stalls, moves between disks, restores, lost records, lost events, renamed templates and templates
that hold requests. I also tried pipes, sockets, links, names that aren't UTF-8, a path of 5,000
bytes, other encodings, and a template of 3,000 forms (14 s). Several hundred random histories of
nested templates, requests, edits, moves and restarts found no panic and lost nobody's work. I didn't
try another user, a disk with no times of birth, or a real Word or Excel.

The cases below use the template Inspection and the site Quay from the requests ticket: it applies to
`{{site}}/Inspections/{{number}} {{subject}}`, and has Photos, "Checklist {{number}}.txt" and
Sign-off.txt. The watcher catches up after each step.

### Bugs, worst first
**1. The report stops for as long as a steady copy goes on elsewhere.**
- Input: use the default settle time. Quay/Gutters holds a.jpg, and "12 Roof" is furnished and has an
  edited Sign-off.txt. Run the loop below in ROOT. After 45 s, put "Furnish me" in Gutters, and revise
  the template's Sign-off.txt.

      import os, time
      for i in range(1200):
          os.makedirs(f"Archive/Job {i}"); open(f"Archive/Job {i}/a.jpg", "w").close(); time.sleep(0.2)

- Right: Gutters is listed with "no template fits" within ten settle times, or 30 s (the ticket, and
  rule 15 in NOTES.md). The edited form is soon listed too (rule 6). README.md excuses a late report
  only if thousands ask at once.
- Seen: neither was listed for 200 s, until just after the copy had ended, in both of two runs with
  nothing else going on. It depends on the pace. Steady rates of 2 to 10 folders a second often gave
  delays of 20 to 220 s, with settle times of 1 s and 3 s. Uneven rates gave none over 7 s.

**2. A request that was waiting for a template overwrites and removes forms once one fits.**
- Input: make "12 Roof", move it to Quay/Deliveries, and put "Furnish me" in it. It's listed with "no
  template fits". Add a template Delivery for `*/Deliveries/*`, with Docket.txt and a Sign-off.txt
  that says "delivered".
- Right: it gets Docket.txt, and what it had is kept and listed. "Meeting a request never overwrites,
  renames or removes anything that was in the folder" (the ticket, and rule 14). NOTES.md says so
  again for a folder whose template no longer applies.
- Seen: "Checklist 12.txt" and the empty Photos are removed, Sign-off.txt is overwritten, and the
  report lists nothing. It's the same if Inspection is removed, the request is made, and the folder
  is then renamed to fit another template. Only untouched forms are lost, and the new template does
  the same with no request. If that's what the owner wants, rule 14 and NOTES.md need the exception.

**3. A request in a folder whose template was renamed is met in the middle of a copy.**
- Input: make "12 Roof". Rename the template, and add New.txt to it. Write to "12 Roof/video" and keep
  it open, as a stalled copy would. Put "Furnish me" in the folder.
- Right: it waits and is listed, as "5 Old" does in the same state. NOTES.md says "A request waits for
  all that a fresh folder does", including "the end of a copy" and "closed files".
- Seen: it gets New.txt while the file is still open, and isn't listed.

**4. A placeholder that's all digits keeps the watcher from starting.**
- Input: `furnish ROOT --unnamed 0000`, on a tree that it hasn't run in before.
- Right: it runs, and folders called 0000 wait for a name. Or else it refuses the option, and exits
  with 2.
- Seen: it exits with 1 each time, and blames ROOT: "the path or the operation is invalid". After one
  run without the option it does start. A new folder called 1042 then waits for a name for good.

### For the owner to decide
Each of these was seen. Most are deliberate, or are named in README.md or NOTES.md, but could hurt.

1. **A met request brings deleted forms back,** though SPEC.md says never. Ask for "5 Old" and delete
   its Sign-off.txt. Move the folder to another disk and back, and the form is there again. So it is
   in a copy, and after the site is renamed and the tree restored, both while the watcher is stopped.
   A copy called "8 New" has both "Checklist 5.txt" and "Checklist 8.txt". Should a request that
   arrives with its folder count?
2. **A copy that has a request is furnished if it pauses** for the settle time, between files or in a
   document that has an editor's lock file beside it. When `cp -rn` then went on, the blank
   Sign-off.txt kept the signed one out, and nothing was listed. With no request, a copy that already
   has files is left alone however long it pauses.
3. **A request for a site can change the jobs inside it.** ROOT's sheet names the client, and the Site
   template gives a sheet that says "client: TBC". Asking for Quay rewrote and renamed its jobs'
   untouched forms to say TBC. The ticket says that a request changes nothing that was there.
4. **A form that a request spared is never updated.** Rename a template, revise its Sign-off.txt, and
   ask for "12 Roof". Renamed "13 Eaves", its untouched Sign-off.txt still says "12 Roof". It's
   listed, but the ticket says "kept up to date like any other".
5. **If .furnish is lost, a first request is refused for good.** "6 Old" was never furnished, and got
   its request before the next start. Removing the request and asking again doesn't help.
6. **Some blanks are neither filled nor listed under "Blanks with no value".** They're those in a CSV
   file in Windows-1252 or a text file in UTF-16, those with punctuation or combining marks, such as
   `{{Job No.}}` and `{{ग्राहक}}`, and one that a tag splits in a .fodt file.
7. **A value goes into a workbook whatever its place there.** A worksheet called `{{name}}` got a name
   of over 31 characters with brackets, and an inch mark went undoubled into a formula's quoted
   text. Excel allows neither, so it may refuse the file.
8. **A template that's a link to a folder is ignored with no warning,** and its folders get the next
   best template. A link inside a template is reported.
9. **README.md's other limits are as it says.** Keeping "Permit old.txt" while revising the permit
   puts a deleted permit back. A sheet that's changed through a hard link gives even new folders the
   old client, with no warning. An empty folder that's made during a copy into an old one is furnished.
10. **A deleted report stays away** until it would change, so a waiting request is then listed nowhere.

## 2027-01-09, second review, at 1b36255
The code is the same as above, so I looked elsewhere, and the numbering goes on from there. I read
all the code, and ran the built program on a real disk, as root. I tried restores into a used ROOT,
one ROOT inside another, folders that leave and come back, fast uploads, more kinds of form, lock
files, leases and permissions. I also ran 36 random histories in which renames, changes to sheets
and kills came while the watcher was working. Two of those showed bug 7, and none panicked.

These were fine: a tree of 180,000 folders, a ROOT that's a link, replacing Templates, a form's ACL
in a revision, POSIX time zones, and file times from 1601 to 9999. I didn't try another user, a disk
with no times of birth, a network share, or real editors.

The cases use Inspection and Quay as above. The template Site applies to `{{site}}`.

### Bugs, worst first
**5. A restore isn't recognized if ROOT still has a folder such as lost+found or .Trash-1000.**
- Input: ROOT has an empty .Trash-1000. Make "12 Roof". Ask for "5 Old", and delete its Sign-off.txt.
  Stop the watcher, and run `tar cf ../b.tar . && rm -r * && tar xf ../b.tar` in ROOT. Start it, and
  revise the template's Sign-off.txt.
- Right: "12 Roof" is updated, and the deleted form stays deleted, as happens with no such folder.
  NOTES.md says that folders are found again after "a restore into the emptied root too". `rm -r *`
  leaves hidden folders, and a ROOT that's the top of an ext4 disk has lost+found.
- Seen: "12 Roof" is listed as "copied in", and isn't updated. "5 Old" gets its deleted form back, and
  its untouched checklist is called edited. Removing the stray folder and restarting doesn't help.

**6. Deleted forms come back in an emptied folder that a template made.**
- Input: Site has an empty "Inspections/00 Pre-start". Make Dock, and delete all that Inspection puts
  in its pre-start. Move "00 Pre-start" out of Site, let the watcher catch up, and move it back.
- Right: the pre-start stays empty. SPEC.md says that a deleted form is never put back, and so do
  rules 2 and 7. Nobody removed or remade Dock's folder but the watcher.
- Seen: the checklist, Sign-off.txt and Photos are all back, and the report lists nothing. It's the
  same with no change to Site, if Dock is moved to where another template fits and then back.

**7. Renaming a site in the middle of its update can lose a shared form for good.**
- Input: Site has "Inspections/00 Pre-start/Permit {{site}}.txt", which says "site". Inspection has a
  "Permit {{site}}.txt" that says "inspection". To make the update last, Site also has "Form 0.txt" to
  "Form 9.txt", which say "0 {{site}}" and so on. Make Dock, and rename it Dok. Poll Form 0.txt, and
  rename Dok to Docks the moment that it changes. Then remove the permit from Inspection.
- Right: the pre-start has "Permit Docks.txt", which says "site" throughout, and nothing is listed
  (rules 8 and 10). That's what happens if the second rename comes five seconds later.
- Seen: the permit says "inspection", and the report says that "Permit Dok.txt" was "deleted or
  moved", even after a restart. At the last step the permit is removed, though Site still gives it
  and nobody touched it. So it went in three runs of three, with 10 to 21 such forms.

**8. In a large tree, a restart during a fast upload stops all work until the upload ends.**
- Input: use the default settle time, and a tree with 100,000 old folders. Run the loop below in
  ROOT. It stands for two uploads that fill a gigabit link. Restart the watcher, and wait 15 s. Then
  name a new folder "13 Eaves", rename "12 Roof", and put a request in Quay/Gutters.

      import os, time
      files = [os.open(f"Mill/v{n}.mp4", os.O_WRONLY | os.O_CREAT) for n in (0, 1)]
      began = time.time()
      for i in range(15000 * 180):
          os.pwrite(files[i % 2], bytes(8192), i % 2000 * 8192)
          if began + i / 15000 > time.time(): time.sleep(0.0001)

- Right: each is furnished, updated or listed in seconds, and the last two within 30 s (rules 6 and
  15). It takes 3 s with no restart, or with 30,000 folders, or at 8,000 writes a second.
- Seen: nothing happened for 163 s, until just after the upload had ended. All that time the report
  said "Nothing has been left alone". With `chmod -R` on the old folders in place of the restart, the
  rename took 18 s, and "13 Eaves" was listed but waited 165 s. Unlike in bug 1, no work gets done.

**9. Two watchers, one inside the other's tree, spoil each other's forms.**
- Input: give Quay a Templates of its own, with a copy of Inspection for
  `Inspections/{{number}} {{subject}}`. Run `furnish ROOT` and `furnish ROOT/Quay`. Make "0 Roof" to
  "19 Roof" at once in Quay/Inspections.
- Right: each has the two forms and Photos. Or else the second watcher is refused, as it is for the
  same ROOT.
- Seen: both run, and three of the jobs were still wrong after 40 s. One had only Sign-off.txt, and in
  another Photos was a file with the sign-off's text. Untouched forms were called edited. When folders
  were named one at a time, one in twenty was spoiled in each of two runs, and ROOT's report listed
  nothing.

**10. A form whose template becomes a CSV file keeps its unquoted values.**
- Input: Inspection has a Log.txt that says `a,{{subject}},c`. Make "12 Roof, M&E", and then rename
  the template's form to Log.csv.
- Right: it says `a,"Roof, M&E",c`, as it does in a folder that's made afterwards, or is listed
  (rule 6).
- Seen: it's renamed, but says `a,Roof, M&E,c`, which has a column too many. Nothing is listed.

**11. A subfolder that was passed over is furnished when its site is moved out of ROOT and back.**
- Input: Site has an empty Waste. Make Dock, and put a.jpg in its Waste. Add a template for `*/Waste`.
  Dock/Waste is listed as "already in use". Move Dock out of ROOT, as to the trash, and then back.
- Right: it's still left alone. NOTES.md says that such a folder is "furnished only on request".
- Seen: it gets the new template's form.

### For the owner to decide
Each of these was seen.

11. **Some Office and OpenDocument files are neither filled nor listed,** though README.md names
    those programs with no exception: .dotm, .xltm, .pptm, .ppsx, .potx, .ott and .ots.
12. **XML under another extension is filled as plain text.** "M&E" goes unescaped into a .kml or
    .xhtml form, which is then not well formed.
13. **What's added to a subfolder gets the job's permissions, and not the subfolder's.** Photos was
    given to another group, with mode 2770. A form and a subfolder that were then added to it had the
    job's group, and modes 644 and 755, so those who may write in Photos can't write to them.
14. **Not every editor's lock file makes a form wait,** though NOTES.md says that one does. A form was
    renamed beside Kate's `.NAME.kate-swp`, Emacs's `.#NAME` and Vim's second, `.NAME.swo`.
15. **A leftover that templates ignore still holds them all up while it's open.** With ~WRD0001.tmp
    open for writing in one template at a start, nothing was furnished. It's under Problems.
16. **One form can stall the whole watcher for 45 s.** That's when a program has a lease on it and
    doesn't give it up, as a file server might for a client that's asleep. A new folder waited as long.
