#!/bin/sh
# On a disk whose renames start to fail, the built program saves, or leaves the earlier result, or
# names the hidden folder that has it. strace makes the faults.
set -eu
if ! strace -o /dev/null true; then
  echo "strace can't run here" > "$SKIP_FILE"
  exit 0
fi

echo "P2 3 1 9  1 2 3" > photo
"$PROGRAM" photo --at 0,0 photo --at 1,0 --out earlier > /dev/null
"$PROGRAM" photo --at 0,0 photo --at 2,0 --out fresh > /dev/null

# Without renameat2, the disk can't rename a file only if its new name is free. It's then like NFS
# if it has hard links, and like exFAT if it hasn't.
for links in trace=all inject=linkat:error=EPERM; do
  for error in ENOSPC EIO; do
    for when in 2+ 2..3 1+ 4+ 6+; do
      echo "$links, $error at renames $when"
      rm -rf wall
      cp -R earlier wall
      code=0
      strace -o /dev/null -e "$links" -e inject=renameat2:error=EINVAL \
        -e "inject=renameat:error=$error:when=$when" \
        "$PROGRAM" photo --at 0,0 photo --at 2,0 --out wall --replace > /dev/null 2> message \
        || code=$?
      cat message
      if [ "$code" = 0 ]; then
        diff -r fresh wall
        continue
      fi

      test "$code" = 3
      hidden=$(sed -n 's/.*hidden folder "\([^"]*\)".*/\1/p' message)
      for name in costs.txt mosaic.pgm sources.pgm; do
        cmp -s "earlier/$name" "wall/$name" || cmp "earlier/$name" "$hidden/$name"
      done

      "$PROGRAM" photo --at 0,0 photo --at 2,0 --out wall --replace > /dev/null
      diff -r fresh wall
    done
  done
done
