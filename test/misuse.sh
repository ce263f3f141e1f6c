#!/bin/sh
# A record that can't work has to stop its caller's build, with a message that says why.
set -eu

package=$PWD
caller=$(mktemp -d)
trap 'rm -rf "$caller"' EXIT
stet new "$caller" tool empty
cd "$caller"
stet add "$package" linux/mountinfo

# Builds a program that declares Mount as $1, and makes the call $2.
build() {
  printf 'import linux/mountinfo\n\n%s\n\nfn main() { _ = mountinfo.%s }\n' "$1" "$2" > src/main.stet
  stet build --dev src/main.stet -o program > said 2>&1
}

# Expects each of the four calls to be refused for the record $1, with the words $2.
refused() {
  for call in 'read_line<Mount>("")' 'read_table<Mount>("")' 'write_table<Mount>([])' \
    'write_line(List<Mount>()[0])'
  do
    if build "$1" "$call" || ! grep -qF "$2" said; then
      echo "Expected \"$2\" from $call with: $1"
      cat said
      exit 1
    fi
  done
}

# A good record builds, so the others fail only for what's wrong with them.
build 'data Mount { root: Text }' 'read_line<Mount>("")' || { cat said; exit 1; }

refused 'data Mount { target: Text }' "\`target\` isn't a column."
refused 'data Mount { major: Text }' 'The column `major` needs an integer type.'
refused 'data Mount { shared: Int }' 'The column `shared` needs an optional integer type'
refused 'data Mount { major: F64 }' 'A field can be an integer, an optional integer, Text,'
refused 'data Mount { mount_point: List<List<u8>> }' 'The column `mount_point` needs Text or List<u8>.'
refused 'data Mount { options: List<List<Text>> }' 'List<Text>, List<List<u8>> or Bool.'
refused 'type Mount { root: Text }' "\`Mount\` doesn't meet the trait"

# One value can't tell a comma inside an option from one between two.
lists='needs List<Text> or List<List<u8>>.'
refused 'data Mount { options: Text }' "The column \`options\` $lists"
refused 'data Mount { super_options: List<u8> }' "The column \`super_options\` $lists"
refused 'data Mount { flags: Text }
Mount is mountinfo.Record { flags as :options }' "The column \`options\` $lists"

refused 'data Mount { root: Text, path: Text }
Mount is mountinfo.Record { path as :root }' 'Two fields hold the column `root`.'

refused 'data Mount { root: Text, label: Text = "" }
Mount is mountinfo.Record { skip label }' "\`label\` can't be skipped"

# A tree needs three columns, though reading and writing don't.
lacks() {
  build "data Mount { $1 }" 'write_table(mountinfo.read_table<Mount>(""))' || { cat said; exit 1; }
  if build "data Mount { $1 }" 'make_tree<Mount>([])' \
    || ! grep -qF "A tree needs a field for the column \`$2\`." said
  then
    echo "Expected a tree to need $2, with: $1"
    cat said
    exit 1
  fi
}

build 'data Mount { mount_id: Int, parent_id: Int, mount_point: Text }' 'make_tree<Mount>([])' \
  || { cat said; exit 1; }

lacks 'mount_id: Int, mount_point: Text' parent_id
lacks 'parent_id: Int, mount_point: Text' mount_id
lacks 'mount_id: Int, parent_id: Int, root: Text' mount_point
lacks 'root: Text' mount_id
lacks 'mount_id: Int' parent_id

# Asking what's at risk needs four more, though a tree's other calls don't.
linked='mount_id: Int, parent_id: Int, mount_point: Text'
risk_lacks() {
  if build "data Mount { $linked, $1 }" 'make_tree<Mount>([]).at_risk("/")' \
    || ! grep -qF "\`at_risk\` needs a field for the column \`$2\`." said
  then
    echo "Expected at_risk to need $2, with: $1"
    cat said
    exit 1
  fi
}

build "data Mount { $linked, root: Text, shared: Int?, master: Int?, propagate_from: Int? }" \
  'make_tree<Mount>([]).at_risk("/")' || { cat said; exit 1; }

risk_lacks '' root
risk_lacks 'root: Text, master: Int?, propagate_from: Int?' shared
risk_lacks 'root: Text, shared: Int?, propagate_from: Int?' master
risk_lacks 'root: Text, shared: Int?, master: Int?' propagate_from
