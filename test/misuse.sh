#!/bin/sh
# A record that can't work has to stop its caller's build, with a message that says why.
. tests/caller/setup.sh

# Builds a program that declares Mount as $1, and makes the call $2.
build() {
  printf 'import linux/mountinfo\n\n%s\n\nfn main() { _ = mountinfo.%s }\n' "$1" "$2" > src/main.stet
  stet build --dev src/main.stet -o program < /dev/null > said 2>&1
}

builds() {
  build "$1" "$2" || { cat said; exit 1; }
}

# Expects the record $1 to stop the build of the call $2, with the words $3.
stops() {
  if build "$1" "$2" || ! grep -qF "$3" said; then
    echo "Expected \"$3\" from $2 with: $1"
    cat said
    exit 1
  fi
}

# Expects each of the four calls to be refused for the record $1, with the words $2.
refused() {
  for call in 'read_line<Mount>("")' 'read_table<Mount>("")' 'write_table<Mount>([])' \
    'write_line(List<Mount>()[0])'
  do
    stops "$1" "$call" "$2"
  done
}

# A good record builds, so the others fail only for what's wrong with them.
builds 'data Mount { root: Text }' 'read_line<Mount>("")'

refused 'data Mount { target: Text }' "\`target\` isn't a column."
refused 'data Mount { major: Text }' 'The column `major` needs an integer type.'
refused 'data Mount { shared: Int }' 'The column `shared` needs an optional integer type'
refused 'data Mount { major: F64 }' 'A field can be an integer, an optional integer, Text,'
refused 'data Mount { mount_point: List<List<u8>> }' 'The column `mount_point` needs Text or List<u8>.'
refused 'data Mount { options: List<List<Text>> }' 'List<Text>, List<List<u8>> or Bool.'
refused 'type Mount { root: Text }' "\`Mount\` doesn't meet the trait"

# One value can't tell a comma inside an option from one between two.
lists='needs List<Text> or List<List<u8>>.'
refused 'data Mount { options: Text }' "The column \`options\` $lists"
refused 'data Mount { super_options: List<u8> }' "The column \`super_options\` $lists"
refused 'data Mount { flags: Text }
Mount is mountinfo.Record { flags as :options }' "The column \`options\` $lists"

refused 'data Mount { root: Text, path: Text }
Mount is mountinfo.Record { path as :root }' 'Two fields hold the column `root`.'

refused 'data Mount { root: Text, label: Text = "" }
Mount is mountinfo.Record { skip label }' "\`label\` can't be skipped"

# A tree needs three columns, though reading and writing don't.
tree='make_tree<Mount>([])'
linked='mount_id: Int, parent_id: Int, mount_point: Text'
builds "data Mount { $linked }" "$tree"

# Each row has the column that the build should name, and then the record's fields.
while read -r column fields; do
  builds "data Mount { $fields }" 'write_table(mountinfo.read_table<Mount>(""))'
  stops "data Mount { $fields }" "$tree" "A tree needs a field for the column \`$column\`."
done <<'ROWS'
parent_id    mount_id: Int, mount_point: Text
mount_id     parent_id: Int, mount_point: Text
mount_point  mount_id: Int, parent_id: Int, root: Text
mount_id     root: Text
parent_id    mount_id: Int
ROWS

# Asking what's at risk needs four more, though a tree's other calls don't.
at_risk="$tree.at_risk(\"/\")"
builds "data Mount { $linked, root: Text, shared: Int?, master: Int?, propagate_from: Int? }" "$at_risk"

while read -r column fields; do
  stops "data Mount { $linked, $fields }" "$at_risk" "\`at_risk\` needs a field for the column \`$column\`."
done <<'ROWS'
root
shared          root: Text, master: Int?, propagate_from: Int?
master          root: Text, shared: Int?, propagate_from: Int?
propagate_from  root: Text, shared: Int?, master: Int?
ROWS
