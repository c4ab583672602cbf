#!/bin/sh
# The same files get the same numbers from any folder, and through links.
set -e
top=$PWD

# The release imports $1, and the edited status imports $2.
write_files() {
  rm -rf v1 messages vendor alias
  for side in v1 messages; do
    mkdir -p $side/body
    echo 'package car; message Pos {}' > $side/types.proto
    echo 'package car.body; message Pos {}' > $side/body/types.proto
    echo "package car.body; import '$1'; message Status { Pos pos = 1; }" > $side/body/status.proto
    shift
  done
  ln -s messages/body alias
}

# Takes a folder to run in, and the paths.
check() {
  (cd "$1" && shift && "$PROGRAM" --release "$top/v1" "$@" > "$top/report" 2> "$top/errors")
  if ! grep -q "pos = $number;" messages/body/status.proto; then
    echo "$shipped and then $edited: pos didn't get $number with: $*"
    exit 1
  fi
}

for shipped in types.proto body/types.proto; do
  for edited in types.proto body/types.proto; do
    if [ $shipped = $edited ]; then number=1; else number=16; fi
    for run in '. messages' 'messages .' 'messages ./types.proto body' 'messages/body ..' \
      'messages/body ../types.proto types.proto status.proto' ". $top/messages/types.proto alias"; do
      write_files $shipped $edited
      check $run
    done

    # A linked folder is where its link is, if the folder that has the link is given.
    for path in messages/body vendor; do
      write_files $shipped $edited
      mv messages/body vendor
      ln -s ../vendor messages/body
      check . messages $path
    done
  done
done

# A file may come through a pipe, which has no path of its own.
echo 'message A { bool on; }' > a.proto
echo 'message A { bool on = 3; }' | "$PROGRAM" --release /dev/stdin a.proto > report
grep -q 'on = 3;' a.proto
cat a.proto | "$PROGRAM" --first-release /dev/stdin
