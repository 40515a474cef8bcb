#!/bin/sh
# A deleted form has to stay deleted when its folder is copied, restored or remade. This uses real
# cp and tar, and a disk that may keep times of birth, as the simulated one doesn't.
set -eu
. "$(dirname "$0")/helpers.sh"

has_just() { test "$(LC_ALL=C ls -A "$1" | tr '\n' ,)" = "$2"; }

t=root/Templates
jobs=root/Quay/Inspections
pre_start='Inspections/00 Pre-start'
as_left='Checklist 5.txt,Furnish me,Photos,a.jpg,'
mkdir -p $t/Inspection/Photos "$t/Site/$pre_start" "$jobs/5 Old" root/lost+found root/.Trash-1000
echo '{{site}}/Inspections/{{number}} {{subject}}' > $t/Inspection/applies-to.txt
echo '{{subject}}' > "$t/Inspection/Checklist {{number}}.txt"
echo '{{name}}' > $t/Inspection/Sign-off.txt
echo '{{site}}' > $t/Site/applies-to.txt
touch "$jobs/5 Old/a.jpg" "$jobs/5 Old/Furnish me"
start
mkdir "$jobs/12 Roof" "$jobs/13 Eaves" root/Dock
for job in "$jobs/5 Old" "$jobs/12 Roof" "$jobs/13 Eaves" "root/Dock/$pre_start"; do
  wait_for test -e "$job/Sign-off.txt"
done

# A job is duplicated, another is trashed, and an emptied pre-start goes with its template's.
rm -r "$jobs/5 Old/Sign-off.txt" "root/Dock/$pre_start"/*
cp -r "$jobs/5 Old" "$jobs/8 New"
mv "$jobs/13 Eaves" root/.Trash-1000
mv "$t/Site/$pre_start" spare
wait_for reported '8 New' 'came with the folder'
wait_for test ! -e "root/Dock/$pre_start"

# The tree is restored around the trash and lost+found.
stop
tar cf backup.tar -C root .
rm -r root/Quay root/Dock $t "$report"
tar xf backup.tar -C root
start
mv spare "$t/Site/$pre_start"
echo 'v2 {{name}}' > $t/Inspection/Sign-off.txt
echo new > $t/Inspection/New.txt
if [ "$(stat -c %W .)" = 0 ]; then exit; fi  # The restored folders may have the old ones' inodes.
wait_for says "$jobs/12 Roof/Sign-off.txt" 'v2 12 Roof'
wait_for reported '5 Old/Sign-off.txt' deleted
wait_for reported 'Pre-start/Sign-off.txt' deleted
reported '8 New' 'came with the folder'
has_just "root/Dock/$pre_start" New.txt,
has_just "$jobs/8 New" "$as_left"

# A job goes to another disk and back.
cp -a "$jobs/5 Old" outside
rm -r "$jobs/5 Old"
cp -a outside "$jobs/5 Old"
wait_for reported '5 Old' 'came with the folder'
test ! -e "$jobs/5 Old/Sign-off.txt"

# Its request asks again once it's moved away and back, and the duplicate's once it's saved.
mv "$jobs/5 Old/Furnish me" .
mv 'Furnish me' "$jobs/5 Old"
: > "$jobs/8 New/Furnish me"
wait_for says "$jobs/5 Old/Sign-off.txt" 'v2 5 Old'
wait_for says "$jobs/8 New/Sign-off.txt" 'v2 8 New'
stop
