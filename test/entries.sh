#!/bin/sh
# However a definition sits in a release or an edited folder, it's either used or named to the user.
set -e

for side in shipped edited; do
  for folder in "$side" "$side/a/b" "$side/.hidden"; do
    for kind in plain capitals file_link folder_link broken_link loop; do
      rm -rf shipped edited elsewhere
      mkdir -p shipped edited elsewhere "$folder"
      echo 'message Other {}' | tee shipped/other.proto > edited/other.proto
      echo 'message Door { bool old = 16; }' > shipped/door.proto
      echo 'message Door { bool new = 16; }' > edited/door.proto
      mv "$side/door.proto" elsewhere
      case $kind in
        plain) cp elsewhere/door.proto "$folder/entry.proto" ;;
        capitals) cp elsewhere/door.proto "$folder/entry.Proto" ;;
        file_link) ln -s "$PWD/elsewhere/door.proto" "$folder/entry.proto" ;;
        folder_link) ln -s "$PWD/elsewhere" "$folder/entry" ;;
        broken_link) ln -s gone "$folder/entry" ;;
        loop) ln -s entry "$folder/entry" ;;
      esac

      "$PROGRAM" --release shipped edited > report 2> errors || test $? = 2
      if ! grep -q 'Door.new = 17' report && ! grep -q "$folder/entry" errors; then
        echo "$kind in $folder was passed over in silence"
        exit 1
      fi
    done
  done
done
