#!/bin/sh
# Runs each example in README.md, and compares what it prints with the text that's shown after it.
set -e
folder=tmp/readme
rm -rf $folder
mkdir -p $folder
awk -v folder=$folder '
  /^```stet/ { count += 1; file = folder "/example" count ".stet"; next }
  /^```text/ { file = folder "/example" count ".txt"; next }
  /^```/ { file = ""; next }

  # Inside the package, it goes by its own name.
  file { sub("^import music/tracker", "import tracker"); print > file }
' README.md

for example in $folder/*.stet; do
  stet run "$example" > $folder/printed
  diff "${example%.stet}.txt" $folder/printed
done
