#!/bin/sh
# README.md's cleanup has to follow its plan, stop at a step that fails, and never remove a mount
# outside its folder.
. tests/caller/setup.sh

# As it's shown, it's only built, since it would really unmount.
follow_readme Trees
stet build src/main.stet -o as_shown

# The cleanup gets a sample table, and a umount that only writes down its last argument.
sed -i 's|/proc/self/mountinfo|table|; s|umount --|./umount --|' src/main.stet package.stet
grep -qF '"./umount ' src/main.stet
printf '%s - tmpfs tmpfs rw\n' '1 0 0:1 / / rw' '2 1 0:1 / /mnt/scratch/old rw' \
  '3 1 0:1 / /mnt/scratch rw' '4 3 0:1 / /mnt/scratch/caf\351\0402 rw' > table
printf '#!/bin/sh\necho "$3" >> unmounted\ntest ! -e busy\n' > umount
chmod +x umount
stet build --dev src/main.stet -o cleanup
./cleanup
printf '/mnt/scratch/caf\351 2\n/mnt/scratch\n/mnt/scratch/old\n' | cmp - unmounted

rm unmounted
touch busy
if ./cleanup; then exit 1; fi
printf '/mnt/scratch/caf\351 2\n' | cmp - unmounted

# Writes the table that `mount --rbind /dev /mnt/scratch/dev` leaves, with the copy's tags as $1.
bind_dev() {
  printf '%s - tmpfs tmpfs rw\n' '1 0 8:1 / / rw shared:1' '2 1 0:5 / /dev rw shared:2' \
    '3 2 0:6 / /dev/pts rw shared:3' "4 1 0:5 / /mnt/scratch/dev rw $1:2" \
    "5 4 0:6 / /mnt/scratch/dev/pts rw $1:3" > table
}

rm unmounted busy
bind_dev shared
if ./cleanup > printed; then echo 'The cleanup went on, with /dev/pts at risk.'; exit 1; fi
echo 'at risk /dev/pts' | cmp - printed
test ! -e unmounted

bind_dev master
./cleanup
printf '/mnt/scratch/dev/pts\n/mnt/scratch/dev\n' | cmp - unmounted

cp "$package/tests/fake_kernel.tests" src/
cp "$package/tests/caller/cleanup.tests" src/main.tests
stet test --thorough
