#!/bin/sh
# Follows README.md as a new user would. It adds the package to a new tool, and runs each example
# there with just the limits that README.md shows for it.
set -eu

package=$(pwd)
work=$(mktemp -d)
trap 'rm -rf "$work"' EXIT
cd "$work"
stet new . tool empty
stet add "$package" web/rolz
cp package.stet first_limits

fail() { echo "$1" >&2; exit 1; }

# Builds an example as ./NAME. tests/readme.tests checks that README.md shows the same program.
build() {
  sed 's|^import rolz|import web/rolz|' "$package/examples/$1.stet" > src/main.stet
  sed -n "/^## $2/,/^## /s/^    may /  may /p" "$package/README.md" > more_limits
  sed '/^limits src\/main.stet/r more_limits' first_limits > package.stet
  stet build src/main.stet --dev -o "$1"
}

build store_page "Storing and reading"
build make_sample "Pages that share"
build move_folder "Moving a page"

[ "$(./store_page)" = "1700 bytes became 39, and then 1700" ] || fail "the page didn't come back"

mkdir site pages
printf 123456789 > site/index.html
touch site/courses.html site/staff.html
printf hello > site/news.html
[ "$(./make_sample)" = "28 bytes hold 5" ] || fail "the sample wasn't used"

# This is "hello" with no sample, which is moved to the one that was just made.
printf 'RLZ1\4\26\5\0\0\0\0\0\5\0\0">:\260hello' > pages/a
touch samples/old
cp samples/3421780262 samples/new
./move_folder
moved=524c5a5304162639f4cb0500000000000500003f3630ca68656c6c6f
[ "$(od -An -v -tx1 pages/a | tr -d ' \n')" = $moved ] || fail "the page wasn't moved"
