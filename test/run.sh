#!/bin/sh
# Tests the output and exit codes of the built program, $PROGRAM. It runs in an empty folder.
set -eu

# Runs a command, saves what it prints in the files out and err, and checks its exit code.
expect_exit() {
  expected_code=$1
  shift
  code=0
  "$@" > out 2> err || code=$?
  if [ "$code" != "$expected_code" ]; then
    echo "$*: expected exit code $expected_code, but got $code: $(cat err)"
    exit 1
  fi
}

expect_text() {
  grep -qF -- "$2" "$1" || { echo "expected '$2' in $1, but got: $(cat "$1")"; exit 1; }
}

expect_start() {
  case $(cat "$1") in
    "$2"*) ;;
    *) echo "expected $1 to begin with '$2', but got: $(cat "$1")"; exit 1 ;;
  esac
}

examples=$(dirname "$0")/../examples

expect_exit 1 "$PROGRAM" "$examples/jacket.json" "$examples/markets.json"
expect_text out 'US: 21 ready, 6 limited, 3 blocked'
expect_text out 'DE: 0 ready, 0 limited, 30 blocked'
expect_text out 'CA: 15 ready, 10 limited, 5 blocked'

expect_exit 1 "$PROGRAM" "$examples/charted_jacket.json" "$examples/sized_markets.json"
expect_text out 'JP: 20 ready, 5 limited, 5 blocked'
expect_text out 'Set size in the size row "XXL" for JP to "4L"'

expect_exit 0 "$PROGRAM" "$examples/charted_jacket.json" "$examples/sized_markets.json" --market US
expect_text out 'US: 24 ready, 6 limited, 0 blocked'

expect_exit 2 "$PROGRAM" "$examples/charted_jacket.json" "$examples/sized_markets.json" --market ''
expect_text err 'no market has the code ""'

expect_exit 2 "$PROGRAM" missing "$examples/markets.json"
expect_text err 'no such file or folder'

expect_exit 0 "$PROGRAM" --help
expect_text out usage
expect_text out '--market CODE'

# A report that's lost to a full disk mustn't pass for one in which nothing is blocked.
cat > family.json <<'END'
{"name": "Jacket", "language": "en", "choices": ["size"], "details": {"category": "jackets"},
 "variants": [{"sku": "A", "details": {"size": "M"}}]}
END
echo '{"US": {"languages": ["en"], "categories": [{"id": "jackets"}]}}' > markets.json
expect_exit 0 "$PROGRAM" family.json markets.json

onto_full_disk() { "$@" > /dev/full; }

for format in '' --json; do
  expect_exit 3 onto_full_disk "$PROGRAM" family.json markets.json $format
  expect_start err 'readiness: the output is incomplete: '
done
