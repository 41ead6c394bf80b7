#!/bin/sh
# Tests the built program, $PROGRAM, on a real disk. It runs in an empty folder.
set -eu
umask 022

set_policy() {
  printf '{"logs": [{"path": "logs/app.log", %s}]}' "$1" > policy.json
}

# Runs a command of the program's, and checks that it prints this text.
expect_output() {
  "$PROGRAM" "$1" policy.json > out
  grep -qF -- "$2" out || { echo "$1: expected '$2', but got: $(cat out)"; exit 1; }
}

# Likewise, but the command has to exit with 1 and have this text among its errors.
expect_error() {
  code=0
  "$PROGRAM" "$1" policy.json > out 2> err || code=$?
  test "$code" = 1
  grep -qF -- "$2" err || { echo "$1: expected '$2', but got: $(cat err)"; exit 1; }
}

start_over() {
  rm -rf logs
  mkdir logs
  echo line > logs/app.log
}

"$PROGRAM" --help | grep -q usage

code=0
"$PROGRAM" preview absent.json 2> err || code=$?
test "$code" = 2
grep -q 'no such file or folder' err

echo 'A preview leaves no trace, and a rotation keeps the inode and the mode.'
start_over
set_policy '"size": "5", "copies": 1'
chmod 640 logs/app.log
inode=$(stat -c %i logs/app.log)
expect_output preview 'due: its size of 5 bytes has reached 5 bytes'
test "$(ls -A logs)" = app.log
expect_output run rotated
test "$(stat -c '%i %h' logs/app.log.1)" = "$inode 1"
test "$(stat -c '%a %s' logs/app.log)" = '640 0'

echo 'A copy that is open for writing is kept, and one that is only being read is not.'
exec 3>> logs/app.log.1 4< logs/app.log.1
echo line > logs/app.log
expect_output run 'kept app.log.2, which is open for writing'
test "$(stat -c %i logs/app.log.2)" = "$inode"
exec 3>&-
expect_output run 'deleted app.log.2'
exec 4<&-

echo 'A log comes due by age.'
start_over
set_policy '"age": "1s", "copies": 1'
"$PROGRAM" run policy.json > /dev/null
sleep 1.1
echo line >> logs/app.log
expect_output run 'due: its age of'

echo 'A log in a folder that everyone can write to is rotated.'
start_over
chmod 1777 logs
set_policy '"size": 1, "copies": 1'
expect_output run rotated
test "$(cat logs/app.log.1)" = line
test -f logs/app.log

echo 'A stale pid file gets nobody killed.'
start_over
set_policy '"size": 1, "copies": 1, "pid_file": "app.pid"'
sleep 60 &
bystander=$!
trap 'kill "$bystander"' EXIT
echo "$bystander" > app.pid
touch -d '1 hour ago' app.pid
expect_output run 'sent no signal'
kill -0 "$bystander"

echo 'Nor does one that somebody could have planted.'
tricks='link mode date'
if [ "$(id -u)" = 0 ]; then tricks="$tricks owner"; fi
for trick in $tricks; do
  start_over
  echo "$bystander" > app.pid
  case $trick in
    link) mv app.pid other.pid; ln -s other.pid app.pid ;;
    mode) chmod 666 app.pid ;;
    date) touch -d tomorrow app.pid ;;
    owner) chown 65534 app.pid ;;
  esac
  expect_output preview 'would send no signal'
  expect_output run 'sent no signal'
  kill -0 "$bystander"
  rm app.pid
done

echo 'Nor does a stale one while another process writes to the log, even if the bystander reads it.'
start_over
exec 3>> logs/app.log 4< logs/app.log
sh -c 'touch ready; exec sleep 60' 3>&- &
reader=$!
trap 'kill "$bystander" "$reader"' EXIT
until [ -e ready ]; do sleep 0.01; done
echo "$reader" > app.pid
touch -d '1 day ago' app.pid
expect_error run "app.log.1 is open, but app.pid is older than process $reader"
kill -0 "$reader"

echo 'A process that does write to the old log gets the signal, however old its pid file looks.'
sleep 60 &
writer=$!
exec 3>&- 4<&-
echo "$writer" > app.pid
touch -d '1 day ago' app.pid
set_policy '"size": 1, "copies": 1, "pid_file": "app.pid", "signal": "TERM"'
expect_output run "sent SIGTERM to process $writer"
code=0
wait "$writer" || code=$?
test "$code" = 143

echo 'A writer that stays on its copy is reported, once it has had 5 minutes.'
start_over
set_policy '"size": 1, "copies": 1'
exec 3>> logs/app.log
expect_output run rotated
touch -d '4 minutes' logs/app.log.1
"$PROGRAM" run policy.json
touch -d '6 minutes' logs/app.log.1
expect_error run 'app.log.1 is still open for writing'
exec 3>&-
"$PROGRAM" run policy.json

echo 'A run gives up on a log that another process keeps locked.'
echo line > logs/app.log
exec 3< logs/.app.log.rotate
flock 3
expect_error run "logs/app.log: it's busy"
exec 3<&-
expect_output run rotated

echo 'Only the start of a pid file is read.'
start_over
set_policy '"size": 1, "copies": 1, "pid_file": "app.pid", "signal": "WINCH"'
echo "$bystander" > app.pid
truncate -s 100G app.pid
expect_output run "sent SIGWINCH to process $bystander"
rm app.pid

echo 'A huge log is renamed without being read, along with many copies.'
start_over
set_policy '"size": "100G", "copies": 365'
truncate -s 100G logs/app.log
for number in $(seq 400); do echo "$number" > "logs/app.log.$number"; done
expect_output run 'deleted app.log.366'
test "$(cat logs/app.log.365)" = 364
test "$(ls logs | wc -l)" = 366
rm -r logs
