# The shell scripts in test/ source this. It leaves them in a new project that has added the package.
set -eu

package=$PWD
caller=$(mktemp -d)
trap 'rm -rf "$caller"' EXIT
stet new "$caller" tool empty
cd "$caller"
stet add "$package" linux/mountinfo

# Prints README.md's blocks of code that are under the heading $1, and in the language $2.
from_readme() {
  awk -v heading="$1" -v fence="\`\`\`$2" '
    /^#+ / { sub(/^#+ /, ""); is_under = ($0 == heading) }
    /^```/ { is_inside = ($0 == fence); next }
    is_under && is_inside' "$package/README.md"
}

# Takes the program and the `limits` block that README.md has under the heading $1.
follow_readme() {
  from_readme "$1" stet > src/main.stet
  sed -i '/^limits /,/^$/d' package.stet
  from_readme "$1" limits >> package.stet
}
