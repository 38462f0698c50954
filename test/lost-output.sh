#!/bin/sh
# A report that can't be written has to end in exit code 3, and not in success.
if [ ! -w /dev/full ]; then
  echo "there's no /dev/full" > "$SKIP_FILE"
  exit 0
fi

printf 'route,timer\na,4s\n' > routes.csv
printf 'route,delay\na,1s\n' | "$PROGRAM" routes.csv - > /dev/full 2> errors.txt
[ $? -eq 3 ] && grep -q '^failover-tuner: output was lost: ' errors.txt
