# Reviews

## 2027-01-09, at a350f32
I read all the code, and ran the built program on a real disk, as root. I tried requests with copies,
stalls, moves between disks, restores, lost records, lost events, renamed templates and templates
that hold requests. I also tried pipes, sockets, links, names that aren't UTF-8, a path of 5,000
bytes, other encodings, and a template of 3,000 forms (14 s). Several hundred random histories of
nested templates, requests, edits, moves and restarts found no panic and lost nobody's work. I didn't
try another user, a disk with no times of birth, or a real Word or Excel.

The cases below use the template Inspection and the site Quay from the requests ticket: it applies to
`{{site}}/Inspections/{{number}} {{subject}}`, and has Photos, "Checklist {{number}}.txt" and
Sign-off.txt. The watcher catches up after each step.

### Bugs, worst first
**1. The report stops for as long as a steady copy goes on elsewhere.**
- Input: use the default settle time. Quay/Gutters holds a.jpg, and "12 Roof" is furnished and has an
  edited Sign-off.txt. Run the loop below in ROOT. After 45 s, put "Furnish me" in Gutters, and revise
  the template's Sign-off.txt.

      import os, time
      for i in range(1200):
          os.makedirs(f"Archive/Job {i}"); open(f"Archive/Job {i}/a.jpg", "w").close(); time.sleep(0.2)

- Right: Gutters is listed with "no template fits" within ten settle times, or 30 s (the ticket, and
  rule 15 in NOTES.md). The edited form is soon listed too (rule 6). README.md excuses a late report
  only if thousands ask at once.
- Seen: neither was listed for 200 s, until just after the copy had ended, in both of two runs with
  nothing else going on. It depends on the pace. Steady rates of 2 to 10 folders a second often gave
  delays of 20 to 220 s, with settle times of 1 s and 3 s. Uneven rates gave none over 7 s.

**2. A request that was waiting for a template overwrites and removes forms once one fits.**
- Input: make "12 Roof", move it to Quay/Deliveries, and put "Furnish me" in it. It's listed with "no
  template fits". Add a template Delivery for `*/Deliveries/*`, with Docket.txt and a Sign-off.txt
  that says "delivered".
- Right: it gets Docket.txt, and what it had is kept and listed. "Meeting a request never overwrites,
  renames or removes anything that was in the folder" (the ticket, and rule 14). NOTES.md says so
  again for a folder whose template no longer applies.
- Seen: "Checklist 12.txt" and the empty Photos are removed, Sign-off.txt is overwritten, and the
  report lists nothing. It's the same if Inspection is removed, the request is made, and the folder
  is then renamed to fit another template. Only untouched forms are lost, and the new template does
  the same with no request. If that's what the owner wants, rule 14 and NOTES.md need the exception.

**3. A request in a folder whose template was renamed is met in the middle of a copy.**
- Input: make "12 Roof". Rename the template, and add New.txt to it. Write to "12 Roof/video" and keep
  it open, as a stalled copy would. Put "Furnish me" in the folder.
- Right: it waits and is listed, as "5 Old" does in the same state. NOTES.md says "A request waits for
  all that a fresh folder does", including "the end of a copy" and "closed files".
- Seen: it gets New.txt while the file is still open, and isn't listed.

**4. A placeholder that's all digits keeps the watcher from starting.**
- Input: `furnish ROOT --unnamed 0000`, on a tree that it hasn't run in before.
- Right: it runs, and folders called 0000 wait for a name. Or else it refuses the option, and exits
  with 2.
- Seen: it exits with 1 each time, and blames ROOT: "the path or the operation is invalid". After one
  run without the option it does start. A new folder called 1042 then waits for a name for good.

### For the owner to decide
Each of these was seen. Most are deliberate, or are named in README.md or NOTES.md, but could hurt.

1. **A met request brings deleted forms back,** though SPEC.md says never. Ask for "5 Old" and delete
   its Sign-off.txt. Move the folder to another disk and back, and the form is there again. So it is
   in a copy, and after the site is renamed and the tree restored, both while the watcher is stopped.
   A copy called "8 New" has both "Checklist 5.txt" and "Checklist 8.txt". Should a request that
   arrives with its folder count?
2. **A copy that has a request is furnished if it pauses** for the settle time, between files or in a
   document that has an editor's lock file beside it. When `cp -rn` then went on, the blank
   Sign-off.txt kept the signed one out, and nothing was listed. With no request, a copy that already
   has files is left alone however long it pauses.
3. **A request for a site can change the jobs inside it.** ROOT's sheet names the client, and the Site
   template gives a sheet that says "client: TBC". Asking for Quay rewrote and renamed its jobs'
   untouched forms to say TBC. The ticket says that a request changes nothing that was there.
4. **A form that a request spared is never updated.** Rename a template, revise its Sign-off.txt, and
   ask for "12 Roof". Renamed "13 Eaves", its untouched Sign-off.txt still says "12 Roof". It's
   listed, but the ticket says "kept up to date like any other".
5. **If .furnish is lost, a first request is refused for good.** "6 Old" was never furnished, and got
   its request before the next start. Removing the request and asking again doesn't help.
6. **Some blanks are neither filled nor listed under "Blanks with no value".** They're those in a CSV
   file in Windows-1252 or a text file in UTF-16, those with punctuation or combining marks, such as
   `{{Job No.}}` and `{{ग्राहक}}`, and one that a tag splits in a .fodt file.
7. **A value goes into a workbook whatever its place there.** A worksheet called `{{name}}` got a name
   of over 31 characters with brackets, and an inch mark went undoubled into a formula's quoted
   text. Excel allows neither, so it may refuse the file.
8. **A template that's a link to a folder is ignored with no warning,** and its folders get the next
   best template. A link inside a template is reported.
9. **README.md's other limits are as it says.** Keeping "Permit old.txt" while revising the permit
   puts a deleted permit back. A sheet that's changed through a hard link gives even new folders the
   old client, with no warning. An empty folder that's made during a copy into an old one is furnished.
10. **A deleted report stays away** until it would change, so a waiting request is then listed nowhere.
