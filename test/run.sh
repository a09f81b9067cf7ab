#!/bin/sh
# Tests the output and exit codes of the built program, $PROGRAM. It runs in an empty folder.
set -eu

# Runs a command, saves what it prints in the files out and err, and checks its exit code.
expect_exit() {
  expected_code=$1
  shift
  code=0
  "$@" > out 2> err || code=$?
  if [ "$code" != "$expected_code" ]; then
    echo "$*: expected exit code $expected_code, but got $code: $(cat err)"
    exit 1
  fi
}

expect_text() {
  grep -qF -- "$2" "$1" || { echo "expected '$2' in $1, but got: $(cat "$1")"; exit 1; }
}

printf 'A door.\n* Knock\n  Nothing.\n  @end\n' > door.story
expect_exit 0 "$PROGRAM" door.story
expect_text out 'Knock. Turn to 2.'

expect_exit 2 "$PROGRAM" missing
expect_text err 'no such file or folder'

expect_exit 0 "$PROGRAM" --help
expect_text out usage

# Includes are found from the story's folder, however that's named, and a link can't lead out of it.
mkdir -p book/ann
echo '@include ann/one.story' > book/main.story
echo '@include two.story' > book/ann/one.story
echo 'Found it.' > book/ann/two.story
for top in "" ./ .// ././ .//./ "$PWD/"; do
  for story in book/main.story book//main.story book/ann/../main.story book/./main.story; do
    expect_exit 0 "$PROGRAM" "$top$story"
    expect_text out 'Found it.'

    # The name in the report opens the same file.
    named=$(sed -n 's/^  \(.*\):1: the thread stops.*/\1/p' err)
    [ "$named" -ef book/main.story ] || { echo "$top$story was reported as $named"; exit 1; }
  done
done

expect_exit 1 "$PROGRAM" book/main.story --check
expect_text out 'the thread stops here'

echo 'Dear diary.' > diary
ln -sf ../../diary book/ann/two.story
expect_exit 1 "$PROGRAM" book/main.story
expect_text err "outside the story's folder"
[ ! -s out ]

# Nor can it lead to a hidden file inside it.
mkdir book/.private
mv diary book/.private/diary
ln -sf ../.private/diary book/ann/two.story
expect_exit 1 "$PROGRAM" book/main.story
expect_text err "can't include two.story: it's hidden, or in a hidden folder"
[ ! -s out ]

# A link can lead to a file whose name would clear the terminal.
escape=$(printf '\033')
echo 'Nobody reads this.' > "$escape[2J"
ln -s "$escape[2J" verse
printf '@end\n@include verse\n' > sly.story
expect_exit 1 "$PROGRAM" sly.story --check
expect_text out '�[2J:1: 3 words'

# A folder's files go by Unicode number, whichever came first.
for arrivals in "10 2 Zoe ann émile ａ 𝐚" "𝐚 ａ émile ann Zoe 2 10" "ann 𝐚 2 émile 10 ａ Zoe"; do
  rm -rf verses
  mkdir verses
  printf '@include ./\n@end\n' > verses/main.story
  for name in $arrivals; do echo "=$name" > "verses/$name.story"; done
  expect_exit 0 "$PROGRAM" verses/main.story
  order=$(grep '^=' out | tr -d '\n')
  [ "$order" = "=10=2=Zoe=ann=émile=ａ=𝐚" ] || { echo "$arrivals gave $order"; exit 1; }
done

# One of them can't lead out of the story's folder either.
ln -s ../door.story verses/3.story
expect_exit 1 "$PROGRAM" verses/main.story
expect_text err "can't include ./3.story: it's outside the story's folder"
[ ! -s out ]

# A report that can't be saved isn't lost in silence.
code=0
"$PROGRAM" door.story > out 2> /dev/full || code=$?
[ "$code" = 2 ] || { echo "a lost report gave exit code $code"; exit 1; }

# A linked main file takes its includes from the folder that the link finally leads to.
mkdir v2
printf '@include part.story\n@end\n' > v2/book.story
echo 'New.' > v2/part.story
echo 'Old.' > part.story
ln -s v2/book.story latest.story
ln -s "$PWD/latest.story" book/latest.story
for story in latest.story book/latest.story; do
  expect_exit 0 "$PROGRAM" "$story"
  expect_text out 'New.'
done
