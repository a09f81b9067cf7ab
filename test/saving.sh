#!/bin/sh
# Saves story files during runs, on a real disk, which may give one file's inode to the next.
set -eu

save() {
  for file in "$@"; do
    cp -p "$file" copy
    mv copy "$file"
  done
}

# Binds $1 again and again, while the other files are saved unchanged.
bind_while_saving() {
  story=$1
  shift
  "$PROGRAM" "$story" > booklet 2> report
  rm -f saved
  (trap 'touch saved' EXIT; for _ in $(seq 500); do save "$@"; done) &
  while [ ! -e saved ]; do
    code=0
    "$PROGRAM" "$story" > out 2> err || code=$?
    if [ "$code" = 0 ] && cmp -s out booklet && cmp -s err report; then continue; fi
    for file in "$@"; do
      refusal="binder: $file changed while the story was being read. Try again"
      if [ "$code" = 2 ] && [ ! -s out ] && [ "$(cat err)" = "$refusal" ]; then continue 2; fi
    done

    echo "$story gave exit code $code, and a wrong booklet or report: $(diff report err)"
    wait
    exit 1
  done
  wait $!
}

mkdir ch
for scene in $(seq -w 30); do
  { echo "@author A$scene"; seq 500 | sed "s/.*/Scene $scene goes on./"; } > "ch/$scene.story"
done
printf '@include ch/\n@end\n' > scenes.story
bind_while_saving scenes.story ch/01.story ch/30.story

printf '@include ch/01.story\n@include ch/01.story\n@end\n' > twice.story
bind_while_saving twice.story ch/01.story
