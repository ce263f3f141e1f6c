# Reviews

## 2027-01-07, at 7150bf5
No bug was found. This review looked where the one below didn't, and that one's three gaps are still open.

### What was tried
All of it went through callers in new projects, which aren't committed. No real mount was made or removed.
- Another reader. 5,000 lines with odd paths and sources were printed from known answers, read and written
  back. `findmnt` saw the same mounts in the copies as in the originals.
- 300,000 damaged lines, against an independent model of the layout, numbers and tags. Each was read or
  refused as the model said, and no error printed a control character.
- About 40 declarations, mostly of unusual rules (`or`, `!=`, shifts, constants, nested messages) and types
  (`Frozen`, `Box`, `Size`, `Path`, generic records). Each read properly or stopped the build.
- `stet release` with README.md's round-trip claim, for eight records. They included two with every column,
  one with no field and one with a `claim`. Each passed in under 30 seconds.
- README.md's cleanup with a stand-in for `umount`, on 267 names: every byte that a name can have, shell
  text, broken UTF-8 and a path of 3,800 bytes. Each arrived exactly, and each that was left took one line.
- One tree used by 16 tasks, and two modules that each declare a different `Mount`. The answers agreed.
- Tables of 100,000 mounts or more: all tied, all on `/`, a stack in reverse, one long cycle, and repeated
  rbinds. Each took under a second. A million mounts took 5 seconds and 1.4 GB. The slowest was 194 MB of
  paths 1,000 names deep, at 11 seconds.

### Gaps for the owner to decide
Both follow NOTES.md's rules, but give a wrong answer without warning, and README.md's Limits mention
neither. The worst is first.

1. **A table with CR LF line ends has a wrong last super option in every line.** A table gets those when
   it's captured through a terminal, as by `ssh -t` or `docker exec -t`. With a CR after it:
   - `ro` is read as `ro<CR>`, so an audit doesn't find `ro`. `findmnt` reads that line as `ro`.
   - `rw,mpol=bind:0,2-3` gives `rw`, `mpol=bind:0` and `2-3<CR>`, which is the harm that the ticket ended.
   - `rw,context="u:r:t:s0:c1,c2"` has its label split in two.

   NOTES.md says that a carriage return is data, and a folder's name in an option can really end in one.
   Should the Limits tell callers to remove them from such a capture?
2. **A space that wasn't escaped shifts the columns, and the line still reads.** The displaced word passes
   for an unknown tag, or joins the super options.
   - `3 1 0:1 / /mnt/scratch old rw - t t rw` has the mount point `/mnt/scratch` and the option `old`.
     README.md's cleanup then ran `umount` on `/mnt/scratch`, though this mount is outside that folder.
   - `31 21 0:23 / /data rw - cifs //host/my share ro,sec=ntlm` has the source `//host/my` and the option
     `share ro`, so `ro` is lost.

   The kernel escapes a mount point's spaces, so the first needs a table that another tool has already
   unescaped. Old CIFS drivers are recalled to print the second, which wasn't checked. `findmnt` misreads
   both kinds too. Should the Limits say it?

## 2027-01-07, at 6eec6a9
No bug was found.

### What was tried
All of it went through callers in new projects, which aren't committed. No real mount was made or removed.
- The ticket's cases, and 800,000 columns of options against an independent model. They mixed policies,
  labels, escapes and bytes that aren't UTF-8. Each was read as text and as bytes, written, and read back.
- 30,000 shuffled tables with stacks, ties and several tops, against an independent model of `holder`,
  `hidden` and `unmount_plan`. Also a real table, through a tree and through the demo.
- About 40 shapes of record: odd ranges, swapped names, no fields, defaults and rules on the whole record.
  Each was read properly or stopped the build. A caller with four such records passed `stet release`.
- A million nodes, policies or unclosed labels in a line, each in under a second. Trees of 100,000 mounts,
  stacked, side by side, or hidden beside 2,000 nested ones, each in under two seconds.

### Gaps for the owner to decide
These follow the documented rules, but could hurt a user. The worst is first.

1. **README.md's cleanup can unmount things outside the folder.** This table is what
   `mount --rbind /dev /mnt/scratch/dev` leaves where mounts are shared, as they are under systemd.
   ```
   1 0 8:1 / / rw shared:1 - ext4 a rw
   2 1 0:5 / /dev rw shared:2 - devtmpfs u rw
   3 2 0:6 / /dev/pts rw shared:3 - devpts d rw
   4 1 0:5 / /mnt/scratch/dev rw shared:2 - devtmpfs u rw
   5 4 0:6 / /mnt/scratch/dev/pts rw shared:3 - devpts d rw
   ```
   The plan for `/mnt/scratch` has the steps 5 and 4, and nothing left. By the kernel's rules, unmounting 5
   also unmounts the host's `/dev/pts`. The Limits warn of it, but the example that callers will copy
   doesn't. Should a plan report such steps, or the example guard against them?
2. **A table that lacks a line can give a step for the wrong mount.** Take mount 1 on `/`, with the children
   2 on `/m/a` and 3 on `/m`. The plan for `/m/a` rightly leaves 2, which is covered. If the table is cut
   off before 3's line, 2 is a step, though `/m/a` leads into 3. One list can't show that. Should README.md
   tell callers to read the table until it's the same twice?
3. **A node list that was cut short is read without warning.** `rw,mpol=bind:0,2,12-,noswap` gives the
   policy `mpol=bind:0,2` and an option `12-`, as the ticket's case 3 asks. A cut inside a number names a
   wrong node. The last session recalled that tmpfs prints a policy through a 64-byte buffer, which would
   cut long lists in this way. That's still unchecked. If it's so, should the Limits say it?

Two other gaps were seen to be as the Limits give them, and the owner has already settled both: 9p's
`path=C:\101` reads as `path=C:A`, and a table that's cut off inside its last super options still reads.
