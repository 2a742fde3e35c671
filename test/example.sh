#!/bin/sh
# Runs README.md's example through the built program, with real files and a pipe.
set -eu
umask 022
cp "$(dirname "$0")"/../example/* .
echo sound > dag1.wav

"$PROGRAM" book.txt recordings.csv log.csv --out fyren --volume-length 20s > printed
diff - printed <<END
volume         full     no notes  starts at
     1  0:00:16.405  0:00:12.025  Överfarten
     2  0:00:12.090  0:00:08.615  Ön
END

# A playlist finds the audio from its own folder, and other users can read it.
test -f "fyren/$(tail -n 1 fyren/volume-01.full.m3u8)"
ls -l fyren/contents.json | grep -q '^-rw-r--r--'

# An input can be a pipe.
cat log.csv | "$PROGRAM" book.txt recordings.csv /dev/stdin --out piped --volume-length 20s > printed
diff -r fyren piped

# The folder that holds the audio is never replaced.
code=0
"$PROGRAM" book.txt recordings.csv log.csv --out "$PWD" 2> errors || code=$?
test "$code" = 3
echo sound | diff - dag1.wav

# Nor is one that holds a link or a pipe, whatever its name.
for name in booknav.sha256 contents.json volume-01.full.m3u8; do
  for make in "ln -s ../fyren/$name" mkfifo; do
    rm "piped/$name"
    $make "piped/$name"
    code=0
    "$PROGRAM" book.txt recordings.csv log.csv --out piped 2> errors || code=$?
    test "$code" = 3
    echo "booknav: can't save piped: it holds $name, which may be yours or have your changes" | diff - errors
  done
  rm "piped/$name"
  cp "fyren/$name" piped
done

# Other users can read a DAISY folder.
"$PROGRAM" book.txt recordings.csv log.csv --out disc --daisy > printed
ls -ld disc/daisy-01 | grep -q '^drwxr-xr-x'
ls -l disc/daisy-01/ncc.html | grep -q '^-rw-r--r--'

# Nothing of mine is replaced, whether it's in a DAISY folder or in its place.
cp -R disc saved
refused() {
  code=0
  "$PROGRAM" book.txt recordings.csv log.csv --out disc 2> errors || code=$?
  test "$code" = 3
  echo "booknav: can't save disc: it holds $1, which may be yours or have your changes" | diff - errors
}

for name in daisy-01/ncc.html daisy-01/mine daisy-01 daisy-02; do
  for make in "ln -s $PWD/saved/$name" mkfifo touch mkdir; do
    rm -rf disc
    cp -R saved disc
    rm -rf "disc/$name"
    $make "disc/$name"
    if [ "$make $name" = "mkdir daisy-01" ]; then
      # That's the run's own folder, with its files gone.
      "$PROGRAM" book.txt recordings.csv log.csv --out disc > printed
    else
      refused "$name"
    fi
  done
done
