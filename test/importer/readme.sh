# For the scripts that release README.md's examples. There are two, to keep each under a minute.
. test/importer/release.sh

# Prints README.md's block of this language and number.
block() {
  awk -v fence="\`\`\`$1" -v wanted="$2" '
    /^```/ { is_inside = $0 == fence && ++count == wanted; next }
    is_inside
  ' README.md
}

# Prints an example, with whatever it leaves out taken from the first one.
program() {
  if block stet "$1" | grep -q ' is Board '; then
    block stet "$1"
  elif block stet "$1" | grep -q '^fn main'; then
    block stet "$1" | grep '^import'
    block stet 1 | sed '/^fn main/,$d'
    block stet "$1" | grep -v '^import'
  else
    block stet 1 | sed '/^  plan = /q'
    block stet "$1" | sed 's/^./  &/'
    echo '}'
  fi
}

# Each example of this kind, `staged` or `ordinary`, has to release from a project of its own, and
# print what's shown below it.
expect_examples_release() {
  examples=$(grep -c '^```stet$' README.md)
  status=0
  for number in $(seq "$examples"); do
    if block stet "$number" | grep -q Staged; then kind=staged; else kind=ordinary; fi
    [ "$kind" = "$1" ] || continue
    program "$number" | expect_release "example_$number" "$(block text "$number")" || status=1
  done
  return $status
}
