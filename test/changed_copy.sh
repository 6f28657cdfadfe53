# The scripts here share this. It has no #! line, so `stet test` doesn't run it by itself.

# Runs the page tests that are on standard input, in a copy of the project where one constant has
# another value. The arguments are the constant's file, its declaration up to the =, and the value.
test_changed_copy() {
  file=$1 constant=$2 value=$3
  copy=$(mktemp -d)
  trap 'rm -rf "$copy"' EXIT
  mkdir "$copy/site"
  cp package.stet "$copy"
  cp -R site/src site/index.html site/style.css "$copy/site"
  sed "s/^$constant = .*/$constant = $value/" "$file" > "$copy/$file"
  cat > "$copy/site/src/app.tests"
  (cd "$copy" && stet test site/src/app.tests)
}
