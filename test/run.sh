#!/bin/sh
# Tests the built program, $PROGRAM, with real files, copies and signals. It runs in an empty folder.
set -eu
. "$(dirname "$0")/helpers.sh"

has_no_docket() { test ! -e "$d/$1/Docket.txt" || { echo "$1 was furnished"; exit 1; }; }

d=root/Quay/Deliveries
mkdir -p root/Templates/Delivery/Photos $d outside/Moved outside/Aged outside/Late outside/Full/Sub
echo '{{site}}/Deliveries/*' > root/Templates/Delivery/applies-to.txt
echo '{{name}} for {{site}}' > root/Templates/Delivery/Docket.txt
echo photo > outside/Full/Sub/photo
touch -d '2020-01-01' outside/Aged
start

# A fresh folder waits for its name. Copies and moves get nothing, even if they're empty.
mkdir "$d/New Folder" $d/Reused "$d/$(printf 'Caf\351')"
mv outside/Moved $d
cp -a outside/Aged $d
cp -r outside/Full $d
wait_for reported 'New Folder' renamed
wait_for reported Moved 'moved in'
wait_for reported Aged 'copied in'
wait_for reported Full 'copied in'
wait_for test -e "$d/$(printf 'Caf\351')/Docket.txt"
for name in 'New Folder' Moved Aged Full; do has_no_docket "$name"; done
mv "$d/New Folder" $d/Rebar
wait_for says $d/Rebar/Docket.txt 'Rebar for Quay'
test "$(ls -A $d/Rebar | tr '\n' ' ')" = 'Docket.txt Photos '

# A copy makes two folders, and stalls in the first while the second is still empty. Someone else
# saves a file meanwhile.
mkdir $d/First $d/Second
exec 3> $d/First/video
echo half >&3
echo note > $d/Full/note
sleep 3
has_no_docket First
has_no_docket Second
echo photo > $d/Second/photo
exec 3>&-
wait_for reported Second 'copied in'

# A form that's open isn't replaced under its writer.
exec 3>> $d/Rebar/Docket.txt
mv $d/Rebar $d/Mesh
wait_for reported Mesh/Docket.txt open
echo signed >&3
exec 3>&-
wait_for reported Mesh/Docket.txt edited
test "$(cat $d/Mesh/Docket.txt)" = "$(printf 'Rebar for Quay\nsigned')"

# While it's stopped, a new folder gets an old one's inode and name, and another is moved in.
stop
rm -r $d/Reused
mkdir $d/Reused
mv outside/Late $d
start
wait_for says $d/Reused/Docket.txt 'Reused for Quay'
if [ "$(stat -c %W .)" != 0 ]; then wait_for reported Late 'moved in'; fi

# More happens than Linux has room to report.
kill -STOP $watcher
queue_size=$(cat /proc/sys/fs/inotify/max_queued_events)
if [ "$queue_size" -le 100000 ]; then (cd $d/Full && seq "$queue_size" | xargs touch); fi
mkdir $d/Unseen
mv $d/Reused $d/Renamed
kill -CONT $watcher
wait_for says $d/Unseen/Docket.txt 'Unseen for Quay'
wait_for says $d/Renamed/Docket.txt 'Renamed for Quay'

if "$PROGRAM" root 2> second; then echo "a second watcher started"; exit 1; fi
says second 'another watcher'

# Nor may one start inside the tree, even by a link, or around it.
for folder in root/Quay .; do cp -r root/Templates $folder; done
ln -s root/Quay shortcut
for folder in root/Quay shortcut "$PWD"; do
  status=0
  timeout 20 "$PROGRAM" "$folder" 2> second || status=$?
  test $status = 1
  says second 'another watcher'
  test ! -e "$folder/.furnish"
done
stop
